import ./fixtures { directory_for }

const sample = """
  range London: 071 xxx
  range London: 081 xxx
  range Zürich: 01 xxx
  1995-04-16 move 071 -> 020 7
  2000-04-22 move 081 -> 020 8
  style 020 xx xx
  style (020) 89-xx
  """

// Returns the current number, as the route's shuffle writes it and as its shift gives it.
fn current(digits: Str, area: Str, recorded: Day) -> Text {
  directory = directory_for(sample)
  key = number.of(digits)
  full = directory.atlas.find(full_numbers, key)
  known = directory.areas.find(area)
  local = if known == unknown_area { no_items } else { directory.atlas.find(known, key) }
  reading = directory.place(full, local, recorded) else return "not placed"
  route = directory.routes[Int(reading.route)]
  row = directory.shuffles[Int(reading.route)].apply(shuffle.row_of(digits))
  text = row[..Int(route.size)].utf8_lossy()
  "{text} = {number.digits_of(directory.number_of(reading.route, route.serial_of(key), 0))}"
}

test current {
  "071123", "", 19950415          => "020 71 23 = 0207123"
  "071123", "", 19950416          => "not placed"
  "0207123", "", 19950415         => "not placed"
  "0207123", "Atlantis", 19950416 => "020 71 23 = 0207123"
  "081900", "London", 19990101    => "(020) 89-00 = 0208900"
  "003", "(071)", 19900101        => "020 70 03 = 0207003"
  "123", "London", 19900101       => "not placed"
  "123", " LONDON ", 19990101     => "020 81 23 = 0208123"
  "7123", "020", 19990101         => "020 71 23 = 0207123"
  "007", "ZÜRICH", 19990101       => "01 007 = 01007"
  "1007", "Zürich", 19990101      => "not placed"
}
