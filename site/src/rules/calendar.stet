// This ocean's year has four seasons of 90 days. A date counts days from the start of a spring.
import json { Json }

pub const season_days = 90
pub const year_days = 4 * season_days

pub table Season | title: Str {
  spring         | "Spring"
  summer         | "Summer"
  autumn         | "Autumn"
  winter         | "Winter"
}

Season is Json

pub fn Season.first_date(self) -> Int {
  claim result == match self {
    :spring => 0
    :summer => 90
    :autumn => 180
    :winter => 270
  }

  Int(self) * season_days
}

pub fn season_on(date: Int) -> Season {
  claim result.first_date() <= date.floor_mod(360) < result.first_date() + 90

  Season.all[date.floor_mod(year_days) / season_days]
}

// Such as "Summer 12".
pub fn date_name(date: Int) -> Text { "{season_on(date).title} {date.floor_mod(season_days) + 1}" }

expect date_name(0) == "Spring 1"
expect date_name(89) == "Spring 90"
expect date_name(Season.summer.first_date()) == "Summer 1"
expect date_name(Season.winter.first_date() + 95) == "Spring 6"
