import ./atlas
import ./subscription { copies_per_update, ReportCopy }
import ./view { View }

test "a place can be anywhere on Earth, and nowhere else" {
  expect parse_place("-90", "180") == Place { latitude: -90, longitude: 180 }
  expect parse_place("0.0000001", "-180.0") == Place { latitude: 0.0000001, longitude: -180 }
  expect parse_place("1e-05", "1e1") == Place { latitude: 0.00001, longitude: 10 }
  expect parse_place(each("90.0000001", "-91", "nan", "1e2", "0.00000001", ""), "0") is none
  expect parse_place("0", each("180.0000001", "-181", "99999999999999999999")) is none
}

test "a command with a missing, extra or bad word is refused" {
  text = each("", "LISTED 1 2", "LISTED 1 2 3 4", "LISTED -1 2 3", "LISTED 4294967296 2 3")
  expect parse_command(text) is none
}

test "a count is from 0 to 4294967295, and a listing or a lookup has none" {
  expect parse_command(each("DESTROYED 2", "DESTROYED 2 0"))
    == :report(Report { mark: 2, event: :destroyed, count: 0 })
  expect parse_command("RECOVERED 2 4294967295")
    == :report(Report { mark: 2, event: :recovered, count: 4_294_967_295 })
  for command in ["RECOVERED 2", "RETRACTED 2", "DESTROYED 2", "CORRECTED 2 0 0"] {
    for count in ["-1", "+1", "4294967296", "1.0", "x", "0 0"] {
      expect parse_command("{command} {count}") is none
    }
  }

  for text in ["LISTED 5 0 0 0", "LOOK 2 0", "LOOK", "LOOK 4294967296"] {
    expect parse_command(text) is none
  }
}

test "a check-in may end with a range, in whole meters from 1 to 20000000" {
  place = Place { latitude: 2, longitude: 3 }
  expect parse_command("AT 1 2 3") == :check_in(1, place, none)
  expect parse_command("AT 1 2 3 1") == :check_in(1, place, 1)
  expect parse_command("AT 1 2 3 20000000") == :check_in(1, place, 20_000_000)
  for range in ["0", "-5", "+5", "1.5", "1.0", "1e3", "x", "20000001", "9".repeat(30), "500 1"] {
    expect parse_command("AT 1 2 3 {range}") is none
  }
}

test "the largest update fits in a datagram that no network has to split" {
  place = Place { latitude: -89.9999999, longitude: -179.9999999 }
  mark = atlas.Mark(u32.max_value(), place)
  from = space.point_at(Place { latitude: 90, longitude: 0 })
  most = Int.max_value()
  report = Report {
    mark: mark.number,
    event: each(Event.listed(place), Event.corrected(place)),
    count: Count.max_value(),
  }

  update = Update {
    stamp: Stamp { position: most, revision: most },
    view: View {
      from,
      range: none,
      marks: List.filled(10, mark),
      radius: 20_000_000,
      horizon: none,
    },
    copies: List.filled(copies_per_update, ReportCopy { number: most, report }),
    missed: most,
  }

  expect update_text(update).size <= 1_200
}
