expect rivers[0].chart.letters == "cremudedashallowlm".bytes
expect find("muck")?.name == "The Muck"
expect find("brook-7") == uncharted(:brook, 7) and uncharted(:brook, 7).name == "Brook No. 7"
expect find("delta-7")?.name == "Delta No. 7" and find("delta-100000") is none
expect find("2027-03-01")?.name == "River of 1 Mar 2027"
expect find("2027-03-01")?.chart != find("2027-03-02")?.chart
expect find("0001-01-01") is not none and find("9999-12-31") is not none

expect find("brook-0")?.mouths().sorted().join(" ") == "cow cut nut"
expect find("brook-33")?.mouths().sorted().join(" ") == "lend load low"
expect find("2027-02-01")?.mouths().size == 18
expect rivers.all(river => river.mouths().size == 1) and rivers[0].mouths() == ["calm"]

test "an id that names no river finds none" {
  expect find(
    each("", "nile", "brook", "brook-", "brook--1", "brook-100000", "sea-1", "2027-02-30")
  ) is none
}
