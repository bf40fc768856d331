// Keeping a run's files apart, and what's left when one can't be written. The simulated machine has
// no /dev/stdout, so the scripts in test/ try the streams.
import server/scenarios {
  check_all_or_nothing, main_host, read_file, read_file_bytes, run_command, write_file,
}
import ./main { fair, has_picture, meadow, refused, with_plan }
import ./plan { to_json }
import ./sample

// One file under two names

test "the map never overwrites its plan" with scenarios {
  plan = each(fair, meadow)
  with_plan(plan, () => {
    expect run_command("map plan.json -o ./plan.json")
      == refused(2, "the map would overwrite the plan, plan.json")
    expect read_file("plan.json") == plan
    expect run_command("sample --save-plan new -o ./new")
      == refused(2, "the map would overwrite the plan, new")
  })
}

test "a sample that's refused for naming one file twice leaves that file alone" with scenarios {
  with_plan(fair, () => {
    expect run_command("sample --save-plan plan.json -o ./plan.json")
      == refused(2, "the map would overwrite the plan, plan.json")
    expect read_file("plan.json") == fair
  })
}

test "a plan with new taps never replaces the plan being read, or the image" with scenarios {
  (files, message) = each(
    (
      "-o map.png --save-plan ./plan.json",
      "the saved plan would overwrite the plan being read, plan.json",
    ),
    ("-o map.png --save-plan ./map.png", "the map would overwrite the plan, ./map.png"),
    ("-o new --save-plan ./new", "the map would overwrite the plan, ./new"),
  )
  with_plan(fair, () => {
    write_file("map.png", "old")
    expect run_command("suggest plan.json --size 10 {files}") == refused(2, message)
    expect read_file("plan.json") == fair and read_file("map.png") == "old"
    expect read_file_bytes("new") is none
  })
}

// Runs that fail partway

test "a map that can't be saved is an error" with scenarios {
  with_plan(fair, () => {
    expect run_command("map plan.json -o no/map.png --size 10")
      == refused(3, `"no/map.png": no such file or folder`)
  })
}

test "a map that's denied to the user is an output that can't be written" with scenarios {
  with_plan(fair, () => {
    main_host().edit_disk(disk => { disk.denied = ["map.png"] })
    expect run_command("map plan.json -o map.png --size 10")
      == refused(3, `"map.png": access is denied`)
  })
}

test "whichever file is denied, the exit code says if it was to be read or written" with scenarios {
  (command, denied, exit_code) = each(
    ("map plan.json", "plan.json", 2),
    ("map plan.json", "map.png", 3),
    ("sample", "map.png", 3),
    ("sample --save-plan site.json", "map.png", 3),
    ("sample --save-plan site.json", "site.json", 3),
    ("suggest plan.json --save-plan site.json", "plan.json", 2),
    ("suggest plan.json --save-plan site.json", "map.png", 3),
    ("suggest plan.json --save-plan site.json", "site.json", 3),
  )
  is_there = each(false, true)
  with_plan(fair, () => {
    if is_there { write_file(denied, fair) }
    main_host().edit_disk(disk => { disk.denied = [denied] })
    expect run_command("{command} -o map.png --size 40")
      == refused(u8(exit_code), "\"{denied}\": access is denied")
  })
}

test "whatever fails, the image is the old one or the new one" with scenarios {
  with_plan(fair, () => {
    write_file("map.png", "old")
    check_all_or_nothing("map plan.json -o map.png --size 10")
  })
}

test "a plan with new taps that can't be saved is an error, with an image but no report"
    with scenarios {
  (plan, size) = each((fair, 10), (meadow, 40))
  with_plan(plan, () => {
    expect run_command("suggest plan.json -o map.png --size {size} --save-plan missing/better.json")
      == refused(3, `"missing/better.json": no such file or folder`)
    expect has_picture()
  })
}

test "a sample's plan is saved even if its pixels are then refused" with scenarios {
  with_plan(fair, () => {
    refusal = run_command("sample -o map.png --size 40 --save-plan sample.json")
    expect refusal.exit_code == 1 and refusal.stdout == "" and refusal.stderr.contains("coarse")
    expect read_file("sample.json") == to_json(sample.invent(1))
    expect run_command("map sample.json -o map.png --size 40") == refusal
    expect read_file_bytes("map.png") is none
  })
}
