expect rivers[0].chart.letters == "cremudedashallowlm".bytes
expect find("muck")?.name == "The Muck"
expect find("brook-7") == uncharted(:brook, 7) and uncharted(:brook, 7).name == "Brook No. 7"
expect find("2027-03-01")?.name == "River of 1 Mar 2027"
expect find("2027-03-01")?.chart != find("2027-03-02")?.chart
expect find("0001-01-01") is not none and find("9999-12-31") is not none

test "an id that names no river finds none" {
  expect find(
    each("", "nile", "brook", "brook-", "brook--1", "brook-100000", "sea-1", "2027-02-30")
  ) is none
}
