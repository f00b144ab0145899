// What the briefing says about a meet's weather. Its times are those of the stadium's clock.
import ../rules/programme { time_of_day }
import ../rules/warm_up { second }
import ../rules/weather { Sky, gust_length, storm_length }

pub fn outlook(sky: Sky) -> Text {
  if not sky.weather.has_gusts { return "Calm and dry. Nothing goes wrong unless you let it." }
  gusts = [
    "A gust of {gust_length / second} s comes at {time_of_day(sky.first_gust())},",
    "and then every {sky.gust_period() / second} s. It takes 2% off a javelin,",
    "and adds 2% to a long jump, which then can't be a personal best.",
  ].join(" ")

  storm = sky.storm() else return gusts
  [
    gusts,
    "Lightning stops play from {time_of_day(storm.from)} to {time_of_day(storm.until)},",
    "and holds whatever wouldn't be over in time. You close {storm_length / second} minutes later.",
  ].join(" ")
}
