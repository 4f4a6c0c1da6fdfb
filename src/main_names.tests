// When a good is cried by its own name.
import server/scenarios
import ./main {
  assign_goods, expect_given_back, fish, no_room, room_for_one, sheet_of, singles, with_tool,
}

test "a single goes to the good that's named for it, wherever that stands" with scenarios {
  with_tool(() => {
    expect assign_goods("hake\neel\ndab\n", fish)
      == sheet_of(["hake = hake", "eel = eel", "dab = dab", singles(0, 3), room_for_one])
    expect assign_goods("sole\nsmoked cod\ncod\n", "cod cob\ncob crab\nhake\n")
      == sheet_of(["sole = crab", "smoked cod = hake", "cod = cod", singles(0, 3), no_room])
    expect assign_goods("K'A\nsole\n", "ba\nk\u{2019}a\n")
      == sheet_of(["K'A = k\u{2019}a", "sole = ba", singles(0, 2), no_room])
    expect assign_goods("sole = hake\ndab\ncrab\neel\n", "cod\neel\nhake\n") == sheet_of(
      ["sole = hake", "dab = cod", "crab", "eel = eel", singles(1, 2, 1), no_room],
      exit_code: 1,
    )
  })
}

test "a name needn't be one of the singles that read prints" with scenarios {
  with_tool(() => {
    expect assign_goods("Meal\nCOB\ndog =\nsole\n", fish)
      == sheet_of(["Meal = meal", "COB = cob", "dog = dog", "sole = hake", singles(0, 4), no_room])
    expect_given_back("Meal\nCOB\ndog =\nsole\n", fish)
  })
}

test "of two names that sound alike, the first in the list is given" with scenarios {
  list = "eel meal reel\nhake\n"
  with_tool(() => {
    expect assign_goods("meal\nreel\n", list)
      == sheet_of(["meal = meal", "reel = hake", singles(0, 2), no_room])
    expect assign_goods("reel\nmeal\n", list)
      == sheet_of(["reel = hake", "meal = meal", singles(0, 2), no_room])
  })
}

test "with none kept, just the name that would cost a single is passed over" with scenarios {
  with_tool(() => {
    expect assign_goods("cob\nmeal\n", "cod cob\ncob crab\neel meal\n", each("", " --budget 0"))
      == sheet_of(["cob = cod", "meal = meal", singles(0, 2), room_for_one])
  })
}

test "beside a kept single, a name that costs no room is given" with scenarios {
  with_tool(() => {
    expect assign_goods("cod = hake\nreel\n", fish) == sheet_of([
      "cod = hake",
      "reel = reel",
      singles(1, 1),
      "# Room for 2 more, proved the most.",
    ])
  })
}

test "a name isn't given if it's a kept call, or sounds like one" with scenarios {
  with_tool(() => {
    expect assign_goods("cod\ncob\nsole = cod\n", "cod cob\ncob crab\nhake\n")
      == sheet_of(["cod = crab", "cob = hake", "sole = cod", singles(1, 2), no_room])
  })
}

test "beside a kept single, just the name that would cost room is passed over" with scenarios {
  options = each("", " --budget 0")
  with_tool(() => {
    expect assign_goods("sole = hake\ncob\ndab\n", "cod cob\ncob crab\nhake\n", options)
      == sheet_of(["sole = hake", "cob = cod", "dab = crab", singles(1, 2), no_room])
    expect assign_goods("sole = hake\ncob\nmeal\n", "cod cob\ncob crab\neel meal\nhake\n", options)
      == sheet_of(["sole = hake", "cob = cod", "meal = meal", singles(1, 2), room_for_one])
  })
}

test "a name that's typed as a kept call may cost room" with scenarios {
  with_tool(() => {
    expect assign_goods("sole = hake\ndab\ncob = cob\n", "cod cob\ncob crab\nhake\n")
      == sheet_of(["sole = hake", "dab", "cob = cob", singles(2, 0, 1), no_room], exit_code: 1)
  })
}

test "names make no difference to a sheet of pairs" with scenarios {
  with_tool(() => {
    expect assign_goods("eel\ncod\nsole\n", "cod\neel\n") == sheet_of([
      "eel = cod-cod",
      "cod = cod-eel",
      "sole = eel-cod",
      "# Pairs: 0 kept, 3 new, 0 without a call.",
      room_for_one,
    ])
  })
}
