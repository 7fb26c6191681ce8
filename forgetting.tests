import ./surveys { survey }

test "a survey that's contradicted is forgotten, along with those before it" {
  vague = survey([1.0, 2.0, 64.0], [0.0, 1.0])
  stale = survey([1.0, 32.0, 64.0], [0.0, 1.0])
  recent = survey([1.0, 3.0, 64.0], [0.0, 1.0])
  latest = survey([1.0, 16.0, 64.0], [1.0, 0.0])
  expect agreeing(latest, [vague, recent]) == [vague, recent]
  expect agreeing(latest, [vague, stale, recent]) == [recent]
  expect agreeing(latest, [vague, recent, stale]).is_empty()
}

test "rejections that come or go contradict a survey, but noise doesn't" {
  earlier = [survey([1.0, 4.0, 64.0], [0.5, 0.5])]
  expect agreeing(survey([1.0, 4.0, 64.0], [0.5, each(0.2, 0.8)]), earlier).is_empty()
  expect agreeing(survey([1.0, 4.0, 64.0], [0.5, each(0.3, 0.7)]), earlier) == earlier
}

// Surveys that can be told apart by their middle rungs, and whose first gaps all rejected half.
fn numbered(count: Int, second_rate: fn(Int) -> F64) -> List<Survey> {
  List.filled_by(count, at => survey([1.0, 2.0 + F64(at), 64.0], [0.5, second_rate(at)]))
}

test "up to 32 surveys are all kept" {
  surveys = numbered(each(0, 1, 17, 32), _ => 0.5)
  expect thinned(surveys) == surveys
}

test "of more surveys, the most even one is forgotten" {
  count = each(33, 40)
  even = each(0, 7, count - 17)
  uneven_rate = each(0.1, 0.9)
  surveys = numbered(count, at => if at == even { 0.6 } else { uneven_rate })
  expect thinned(surveys) == surveys[..even] + surveys[even + 1..]
}

test "a survey whose ladder the next one has too is forgotten first, however uneven it is" {
  var surveys = numbered(33, _ => 0.5)
  repeated = each(3, 20, 31)
  surveys[repeated] = survey(surveys[repeated + 1].ladder.temperatures, [0.0, 1.0])
  expect thinned(surveys) == surveys[..repeated] + surveys[repeated + 1..]
}

test "the latest 16 surveys are kept however even they are, and of a tie the oldest goes" {
  surveys = numbered(33, at => if at >= 17 { 0.5 } else { 1.0 })
  expect thinned(surveys) == surveys[1..]
}
