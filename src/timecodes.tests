fn text_at(style: Style, rate: Rate, tick: Tick) -> Text? { Timecode.of(style, rate)?.text(tick) }

test "non-drop suits whole rates up to 100, and the video rates" {
  expect text_at(:non_drop, Rate.whole(1), 61) == "00:01:01:00"
  expect text_at(:non_drop, Rate.whole(100), 199) == "00:00:01:99"
  expect text_at(:non_drop, video_24, 1440) == "00:01:00:00"
  expect text_at(:non_drop, video_30, 1800) == "00:01:00:00"
  expect text_at(:non_drop, video_60, 3600) == "00:01:00:00"

  rate = each(
    Rate.whole(101),
    Rate.whole(30_000),
    Rate.reduced(25, 2),
    Rate.reduced(48_000, 1001),
    Rate.reduced(2997, 100),
  )
  expect Timecode.of(:non_drop, rate) is none
}

test "drop suits only 29.97 and 59.94" {
  expect text_at(:drop, video_30, 1799) == "00:00:59;29"
  expect text_at(:drop, video_30, 1800) == "00:01:00;02"
  expect text_at(:drop, video_60, 3599) == "00:00:59;59"
  expect text_at(:drop, video_60, 3600) == "00:01:00;04"

  rate = each(video_24, Rate.whole(30), Rate.whole(60), Rate.whole(30_000), Rate.reduced(2997, 100))
  expect Timecode.of(:drop, rate) is none
}

test "hours never wrap around" {
  expect text_at(:drop, video_30, 24 * 107_892) == "24:00:00;00"
  expect text_at(:drop, video_30, 100 * 107_892) == "100:00:00;00"
  expect text_at(:non_drop, Rate.whole(1), Int.max_value()) == "2562047788015215:30:07:00"
  expect text_at(:drop, video_30, Int.max_value()) == "85487080013854:22:15;29"
  expect text_at(:drop, video_60, Int.max_value()) == "42743540006927:11:07;59"
}

test "the labels are those that counting gives, for over an hour" {
  (frames, skipped) = each((1, 0), (24, 0), (30, 2), (60, 4))
  timecode = Timecode { frames, skipped }
  var tick = 0
  for minute in 0..62 {
    for seconds in 0..60 {
      for frame in 0..frames {
        if seconds == 0 and frame < skipped and minute % 10 != 0 { continue }
        expect timecode.label(tick)
          == Label { hours: minute / 60, minutes: minute % 60, seconds, frames: frame }
        tick += 1
      }
    }
  }
}
