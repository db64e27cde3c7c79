import ./valley { text_of }

test "brackets give the river's letters, and a route that starts with an innermost bend" {
  chart = Chart.parse("c(re(mud)ed)a(sh(all)ow)lm") else panic("it's well formed")
  expect chart.letters == "cremudedashallowlm".bytes
  played = chart.played_out()
  expect played.lakes.map(lake => lake.word()) == ["mud", "reed", "all", "show"]
  expect text_of(played.river) == "calm"
}

test "a chart can't have a rare word, a long finish or a stray bracket" {
  text = each("ca(tarn)lm", "ta(all)rn", "sh(cat)allow", "ca(alllm", "caall)lm", "ca()lm", "")
  expect Chart.parse(text) is none
}

test "a bend has to be on the river" {
  calm = Chart.straight("calm") else panic("it's an everyday word")
  expect calm.with_bend(4, "all")?.letters == some("calmall".bytes)
  expect calm.with_bend(5, "all") is none and calm.with_bend(-1, "all") is none
}
