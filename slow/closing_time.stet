// Times city trips that every shop's closing cuts in two, against the same trip with no hours. That
// can take over a minute on a busy machine, so it's run by hand:
//
//     stet build slow/closing_time.stet -o tmp/closing_time && tmp/closing_time

import ../test/shared/builders { periods }
import ../test/shared/cities { check_closing, daily, nine_to_five }

fn main() {
  check_closing("at 15:00", nine_to_five(), 54_000, 119_603)
  check_closing("at 15:30", nine_to_five(), 55_800, 121_280)
  check_closing("at 16:00", nine_to_five(), 57_600, 123_209)

  lunch = daily(periods([(32_400, 45_000), (50_400, 64_800)]))
  check_closing("a lunch break", lunch, 39_600, 52_880)
  check_closing("a long break", periods([(0, 5000), (20_000, 30_000)]), 0, 22_480)
}
