// Which calls a sheet gives out, apart from own names.
import server/scenarios { run_command, write_file }
import ./main { assign_goods, fish, no_room, room_for_one, sheet_of, with_tool }

test "goods get singles if there are enough, and otherwise pairs" with scenarios {
  with_tool(() => {
    expect assign_goods("# Monday\r\n\r\n  Cod #2 \r\nsmoked eel =\r\n", "ba pa\npa ta\nho\n")
      == sheet_of([
        "Cod #2 = ba",
        "smoked eel = ta",
        "# Singles: 0 kept, 2 new, 0 without a call.",
        room_for_one,
      ])

    write_file("goods", "cod\neel\nhake\n")
    write_file("sounds", "ba pa\npa ta\n")
    expect run_command("assign goods sounds") == sheet_of([
      "cod = ba-ba",
      "eel = ba-ta",
      "hake = ta-ba",
      "# Pairs: 0 kept, 3 new, 0 without a call.",
      room_for_one,
    ])
  })
}

test "an unfinished search gives a bound on the room" with scenarios {
  with_tool(() => {
    expect assign_goods("cod\neel\nhake", options: " --budget 0") == sheet_of([
      "cod = ba-ba",
      "eel = ba-ka",
      "hake = ka-ba",
      "# Pairs: 0 kept, 3 new, 0 without a call.",
      "# Room for 1 more, the best found within the budget (no more than 2 can fit).",
    ])
  })
}

test "kept calls stay with their goods, and a sheet can be given back with more" with scenarios {
  calls: List<Str> = ["cod = ga-pa", "smoked eel = ba-ba", "crab = ka-da", "hake = da-ga"]
  with_tool(() => {
    first = assign_goods("cod\nsmoked eel=BA-ba\ncrab\nhake = da-Ga\n")
    expect first == sheet_of(calls + ["# Pairs: 2 kept, 2 new, 0 without a call.", room_for_one])
    expect assign_goods("{first.stdout}dab\nsole\n") == sheet_of(
      calls + ["dab = pa-ka", "sole", "# Pairs: 4 kept, 1 new, 1 without a call.", no_room],
      exit_code: 1,
    )
  })
}

test "the goods beside a kept pair get the first of the other pairs" with scenarios {
  with_tool(() => {
    expect assign_goods("cod\nsmoked eel = cod-dab\ncrab\n", fish) == sheet_of([
      "cod = cod-eel",
      "smoked eel = cod-dab",
      "crab = cod-hake",
      "# Pairs: 1 kept, 2 new, 0 without a call.",
      "# Room for 14 more, proved the most.",
    ])
  })
}

test "a kept single means singles, even if they run out" with scenarios {
  with_tool(() => {
    expect assign_goods("cod\neel = pa\nhake\n", "ba pa\npa ta\nta da\n") == sheet_of(
      ["cod = da", "eel = pa", "hake", "# Singles: 1 kept, 1 new, 1 without a call.", no_room],
      exit_code: 1,
    )
  })
}

test "kept calls aren't moved to make room" with scenarios {
  kept = "cod = ba-ba\neel = ba-ga\nhake = ga-ba\ncrab = ga-ga\nsole"
  with_tool(() => {
    expect assign_goods("{kept}\n")
      == sheet_of([kept, "# Pairs: 4 kept, 0 new, 1 without a call.", no_room], exit_code: 1)
  })
}
