import random { Rng }
import tasks
import test_tabs { BrowserTab, css }
import server/scenarios { TestClient, anonymous, kill, start, wait }
import ./main { play }
import ./testing/accounts { captain, joined, rename_member }
import ./testing/actions { change_sheet, remove_sheet, save_over, save_sheet, sheet_on }
import ./testing/clubs { Club, club_at_noon }
import ./testing/samples { any_sheet, line, turn, usual_sheet, with_first_swell }
import ./testing/screens { enter_usual_sheet }

test "any member enters, corrects and removes a sheet, and it names the last to save it"
    with scenarios {
  play(() => {
    (ann, bo) = (joined("ann"), joined("bo"))
    expect sheet_on(bo).saved_by is none
    save_sheet(ann, usual_sheet())
    expect sheet_on(bo).entries == usual_sheet() and sheet_on(bo).saved_by == "ann"
    save_sheet(bo, with_first_swell(2))
    _ = bo.send(Server.account.rename(Edit.of("bo", "Bodhi")))
    kill()
    start([])
    expect sheet_on(ann).entries == with_first_swell(2) and sheet_on(ann).saved_by == "Bodhi"
    expect sheet_on(ann, date: "2027-03-03").saved_by is none
    expect sheet_on(anonymous()) fails e and e.kind is :signed_out
    remove_sheet(ann)
    expect sheet_on(bo).saved_by is none and sheet_on(bo).entries.turns.is_empty()
  })
}

test "only the sheets for today and the next six days can change, by the club's clock"
    with scenarios {
  play(() => {
    ann = joined("ann")
    for date in ["2027-03-01", "2027-03-02", "2027-03-07"] {
      save_sheet(ann, usual_sheet(), date: date)
    }

    for date in ["2027-02-28", "2027-03-08", "0000-01-01", "9999-12-31"] {
      expect save_sheet(ann, usual_sheet(), date: date) fails e and e.kind is :invalid
      expect sheet_on(ann, date: date).saved_by is none
    }

    // It's now midnight on the 3rd at the club, and still the 2nd in UTC.
    wait(28h)
    expect save_sheet(ann, with_first_swell(2)) fails e and e.message.contains("day is over")
    expect remove_sheet(ann) fails e and e.message.contains("day is over")
    expect sheet_on(ann).entries == usual_sheet()
    save_sheet(ann, usual_sheet(), date: "2027-03-09")
  })
}

test "a sheet that breaks a rule is refused, and the field is named" with scenarios {
  play(() => {
    ann = joined("ann")
    save_sheet(ann, usual_sheet())
    (saved, dawn) = (sheet_on(ann), line(5, 1.5, :west))
    four: List<Turn> = [
      turn(:low, "00:00"), turn(:high, "06:00"), turn(:low, "12:00"), turn(:high, "18:00"),
    ]
    six = List.filled_by(6, i => line(5 + i, 1.5, :west))
    refused: List<(Entries, Text)> = [
      (Entries { turns: [], lines: six }, "turns"),
      (Entries { turns: four + [turn(:low, "23:59")], lines: six }, "turns"),
      (
        Entries { turns: [turn(:high, "06:10"), turn(:high, "12:20")], lines: six },
        "turns[1].tide",
      ),
      (Entries { turns: [turn(:low, "06:10"), turn(:high, "06:10")], lines: six }, "turns[1].time"),
      (Entries { turns: [turn(:low, "06:10"), turn(:high, "06:09")], lines: six }, "turns[1].time"),
      (Entries { turns: four, lines: [] }, "lines"),
      (Entries { turns: four, lines: six + [line(18, 1, :calm)] }, "lines"),
      (Entries { turns: four, lines: [line(4, 1, :calm)] }, "lines[0].from"),
      (Entries { turns: four, lines: [line(6, 1, :calm)] }, "lines[0].from"),
      (
        Entries { turns: four, lines: [dawn, line(11, 1, :calm), line(11, 2, :calm)] },
        "lines[2].from",
      ),
      (Entries { turns: four, lines: [dawn, line(19, 1, :calm)] }, "lines[1].from"),
    ]

    for (entries, field) in refused {
      expect save_sheet(ann, entries) fails e and e.kind is :invalid and e.field == field
    }

    var too_big =
      Server.sheets.save(Seen.of(saved.version), Edit.of(saved.entries, with_first_swell(19.9)))
    too_big.body = too_big.body.replace("19.9", "20.1")
    expect ann.send(too_big) fails e and e.message.contains("from 0 to 20")
    expect sheet_on(ann) == saved
    save_sheet(ann, Entries { turns: four, lines: six })
  })
}

test "a sheet is refused just if there's a reason to give" (seed: u32, stray: Entries) {
  var rng = random.new(seed)
  var entries: Entries = any_sheet(edit rng)
  if stray.turns.first() is some(one) { entries.turns.insert(rng.below(entries.turns.size), one) }
  if stray.lines.first() is some(one) { entries.lines.push(one) }
  for sheet in [entries, stray] {
    problems = turn_problems(sheet.turns) + line_problems(sheet.lines)
    expect problems.is_empty() == day_sheets.is_well_formed(sheet)
  }
}

type Meanwhile = corrected | saved_as_it_was | removed | entered_again

test "a screen that's out of date doesn't undo someone's save" with scenarios {
  play(() => {
    (ann, bo) = (joined("ann"), joined("bo"))
    blank = sheet_on(ann)
    save_sheet(bo, usual_sheet())
    expect save_over(ann, blank, with_first_swell(1.2)) fails e and e.code == "changed_elsewhere"

    seen = sheet_on(ann)
    match each(Meanwhile.all) {
      :corrected => save_sheet(bo, with_first_swell(2))
      :saved_as_it_was => save_sheet(bo, usual_sheet())
      :removed => remove_sheet(bo)
      :entered_again => {
        remove_sheet(bo)
        save_sheet(bo, usual_sheet())
      }
    }

    latest = sheet_on(bo)
    expect save_over(ann, seen, with_first_swell(1.2)) fails e and e.code == "changed_elsewhere"
    expect ann.send(Server.sheets.remove(Seen.of(seen.version))) fails e
      and e.code == "changed_elsewhere"
    expect sheet_on(ann) == latest
  })
}

test "no screen from before a save or a removal is ever up to date again" (seed: u32)
    with scenarios {
  play(() => {
    (ann, bo) = (joined("ann"), joined("bo"))
    var rng = random.new(seed), screens = List<ShownSheet>()
    for _ in 0..8 {
      seen = sheet_on(bo)
      if change_sheet(ann, edit rng) { screens.push(seen) }
      for screen in screens {
        expect save_over(bo, screen, with_first_swell(1.2)) fails e
          and e.code == "changed_elsewhere"
      }
    }
  })
}

test "of three members who save a sheet at once, one is saved and two are told" with scenarios {
  play(() => {
    simulate(only: [], () => {
      names: List<Text> = ["ann", "bo", "cy"]
      (members, sheets) =
        (names.map(joined), [with_first_swell(1), with_first_swell(2), with_first_swell(3)])
      seen = sheet_on(members[0])
      replies = tasks.map_index(3, i => {
        members[i].post_call(
          Server.sheets.save(Seen.of(seen.version), Edit.of(seen.entries, sheets[i]))
        )
      })

      winner = replies.find_where(reply => reply.status() == 200) else panic("nobody was saved")
      expect replies.count(reply => reply.contains("changed_elsewhere")) == 2
      saved = sheet_on(members[0])
      expect saved.entries == sheets[winner] and saved.saved_by == names[winner]
    })
  })
}

// ## Through the page

test "a sheet is entered, corrected and removed on its screen" with scenarios, test_tabs {
  play(() => {
    (ann, bo) = (joined("ann"), joined("bo"))
    tab = ann.open_tab("/sheets/2027-03-02")
    expect tab.is_visible("There's no sheet for this day.") and not tab.is_visible("Remove sheet")
    enter_usual_sheet(tab)
    tab.click("Save sheet")
    expect sheet_on(bo).entries == usual_sheet()

    bos = bo.open_tab("/sheets/2027-03-02")
    expect bos.is_visible("Last saved by ann.") and bos.value("Line 2 from") == "11"
    bos.double_click("Remove turn 1")
    bos.click("Remove line 2")
    bos.click("Save sheet")
    expect sheet_on(ann).entries == Entries {
      turns: [turn(:high, "12:20"), turn(:low, "18:40")],
      lines: [line(5, 1.5, :west)],
    }

    bos.visit("/sheets/2027-03-02")
    expect bos.is_visible("Last saved by bo.")
    bos.click("Remove sheet")
    bos.click("Remove it")
    expect sheet_on(ann).saved_by is none
  })
}

test "each mistake in a sheet is explained beside it" with scenarios, test_tabs {
  play(() => {
    ann = joined("ann")
    tab = ann.open_tab("/sheets/2027-03-02")
    enter_usual_sheet(tab)
    tab.type("Line 2 swell (m)", "20.1")
    tab.click("Save sheet")
    expect tab.texts(css(".line .field-error")) == ["Enter the swell in metres, from 0 to 20."]

    tab.type("Line 2 swell (m)", "20")
    tab.type("Turn 2 time", "06:10")
    tab.type("Turn 3 tide", "high")
    tab.type("Line 1 from", "11")
    tab.click("Save sheet")
    expect tab.texts(css(".entry .field-error")) == [
      "This has to be later than the turn above.",
      "High and low have to take turns.",
      "The first line has to be from 5 am.",
      "This has to be later than the line above.",
    ]
    for label in ["Turn 2 time", "Turn 3 tide", "Line 1 from", "Line 2 from"] {
      expect tab.attribute(label, "aria-invalid") == "true"
    }

    tab.click("Add a turn")
    expect tab.is_disabled("Add a turn")
    for number in reverse 1..=4 { tab.click("Remove turn {number}") }
    tab.click("Save sheet")
    expect tab.texts(css("[name=turns] .field-error, [name=turns] + .field-error"))
      == ["Enter from one to four turns of the tide."]
    expect sheet_on(ann).saved_by is none
  })
}

fn is_told(tab: BrowserTab) -> Bool { tab.has_text(css("body"), "has changed since you opened it") }

fn keep_mine(tab: BrowserTab) {
  for list in ["turns", "lines"] {
    button = css("[name={list}] button", text: "Keep mine")
    if tab.is_visible(button) { tab.click(button) }
  }
}

type OlderScreen = typed_before | typed_after | offline | removing

test "a member on an older screen is told of a save, and doesn't undo it"
    with scenarios, test_tabs {
  play(() => {
    (ann, bo, how) = (joined("ann"), joined("bo"), each(OlderScreen.all))
    save_sheet(ann, usual_sheet())
    (anns, bos) = (ann.open_tab("/sheets/2027-03-02"), bo.open_tab("/sheets/2027-03-02"))
    if how is :typed_before { anns.type("Line 1 swell (m)", "1.2") }
    if how is :offline { anns.set_network(:offline) }
    bos.type("Line 1 swell (m)", "2.0")
    bos.click("Save sheet")
    wait(3s)
    if how is not :removing { anns.type("Line 1 swell (m)", "1.2") }
    presses: List<Text> = if how is :removing {
      ["Remove sheet", "Remove it"]
    } else {
      ["Save sheet"]
    }

    for button in presses { anns.click(button) }
    anns.set_network(:ok)
    wait(20s)
    expect is_told(anns)
    expect anns.is_visible("Last saved by bo.") and anns.is_visible("From 5 am: 2.0 m, westerly")
    expect sheet_on(ann).entries == with_first_swell(2) and sheet_on(ann).saved_by == "bo"

    // Now that she knows, she can go ahead.
    if anns.is_visible("Keep mine") { anns.click("Keep mine") }
    for button in presses { anns.click(button) }
    if how is :removing {
      expect sheet_on(bo).saved_by is none
    } else {
      expect sheet_on(bo).entries == with_first_swell(1.2) and sheet_on(bo).saved_by == "ann"
    }
  })
}

test "a Save is stopped once, even if the sheet is back as it was" with scenarios, test_tabs {
  play(() => {
    (ann, bo, cap) = (joined("ann"), joined("bo"), captain())
    save_sheet(ann, usual_sheet())
    tab = bo.open_tab("/sheets/2027-03-02")
    tab.type("Line 1 swell (m)", "1.2")
    match each("changes", "removes", "nothing") {
      "changes" => save_sheet(ann, Entries { ..usual_sheet(), lines: [line(5, 2, :south)] })
      "removes" => remove_sheet(ann)
      else => {}
    }

    wait(10s)
    save_sheet(cap, usual_sheet())
    wait(10s)
    tab.click("Save sheet")
    expect is_told(tab) and tab.value("Line 1 swell (m)") == "1.2"
    expect sheet_on(ann).entries == usual_sheet() and sheet_on(ann).saved_by == "cap"
    tab.click("Save sheet")
    expect sheet_on(ann).entries == with_first_swell(1.2) and sheet_on(ann).saved_by == "bo"
  })
}

test "a day's first Save is stopped once if a sheet has come and gone" with scenarios, test_tabs {
  play(() => {
    (ann, bo) = (joined("ann"), joined("bo"))
    tab = bo.open_tab("/sheets/2027-03-02")
    enter_usual_sheet(tab)
    if each(true, false) { tab.hide() }
    save_sheet(ann, with_first_swell(2))
    wait(10s)
    remove_sheet(ann)
    tab.show()
    wait(10s)
    tab.click("Save sheet")
    expect is_told(tab) and sheet_on(ann).saved_by is none
    tab.click("Save sheet")
    expect sheet_on(ann).entries == usual_sheet()
  })
}

// This makes a whole sheet, even of a blank one.
fn type_first_rows(tab: BrowserTab, swell: Str) {
  tab.type("Turn 1 tide", "low")
  tab.type("Turn 1 time", "06:10")
  tab.type("Line 1 wind", "west")
  tab.type("Line 1 swell (m)", swell)
}

// Has some things happen before a member's press. Returns whether anyone saved or removed the
// sheet.
fn play_meanwhile(tab: BrowserTab, other: TestClient, edit rng: Rng) -> Bool {
  var has_changed = false
  for _ in 0..rng.below(6) {
    match rng.below(8) {
      0 => type_first_rows(tab, ["1.3", "2.0"][rng.below(2)])
      1 => tab.type("Line 1 swell (m)", tab.value("Line 1 swell (m)"))
      2 => {
        type_first_rows(tab, "25")
        tab.click("Save sheet")
      }
      else => {
        if rng.below(4) == 0 { tab.hide() }
        for _ in 0..=rng.below(2) {
          if change_sheet(other, edit rng) { has_changed = true }
        }

        tab.show()
      }
    }

    wait(3s)
  }

  has_changed
}

test "a press is stopped just if someone has saved or removed the sheet, and only once" (seed: u32)
    with scenarios, test_tabs {
  set_time_limit(2m)
  play(() => {
    (ann, bo) = (joined("ann"), joined("bo"))
    var rng = random.new(seed)
    _ = change_sheet(ann, edit rng)
    tab = bo.open_tab("/sheets/2027-03-02")

    // There may be more news each time that he's been told.
    for round in 0..3 {
      has_news = round < 2 and play_meanwhile(tab, ann, edit rng)
      before = sheet_on(ann)
      type_first_rows(tab, "1.2")
      tab.click("Save sheet")
      if not has_news { break }
      expect sheet_on(ann) == before and is_told(tab) and tab.value("Line 1 swell (m)") == "1.2"
      keep_mine(tab)
    }

    expect sheet_on(ann).saved_by == "bo" and sheet_on(ann).entries.lines[0].swell == 1.2
  })
}

test "two members who both begin a day's sheet don't overwrite each other"
    with scenarios, test_tabs {
  play(() => {
    (ann, bo) = (joined("ann"), joined("bo"))
    tab = ann.open_tab("/sheets/2027-03-02")
    enter_usual_sheet(tab)
    save_sheet(bo, with_first_swell(2))
    wait(3s)
    tab.click("Save sheet")
    expect sheet_on(ann).entries == with_first_swell(2)
    while tab.is_visible("Use theirs") { tab.click("Use theirs") }
    expect tab.value("Line 1 swell (m)") == "2.0"
  })
}

test "a form that nobody has touched shows a sheet as it's entered and removed"
    with scenarios, test_tabs {
  play(() => {
    (tab, bo) = (joined("ann").open_tab("/sheets/2027-03-02"), joined("bo"))
    save_sheet(bo, usual_sheet())
    wait(3s)
    expect tab.count(css(".turn")) == 3 and tab.count(css(".line")) == 2
    expect tab.value("Line 1 swell (m)") == "1.5"
    remove_sheet(bo)
    wait(3s)
    expect tab.count(css(".entry")) == 2 and tab.value("Line 1 swell (m)") == ""
  })
}

test "two members' corrections to the tide and the swell are both kept" with scenarios, test_tabs {
  play(() => {
    (ann, bo) = (joined("ann"), joined("bo"))
    save_sheet(ann, usual_sheet())
    tab = ann.open_tab("/sheets/2027-03-02")
    tab.type("Line 1 swell (m)", "1.2")
    turns: List<Turn> = [turn(:high, "09:00")]
    save_sheet(bo, Entries { ..usual_sheet(), turns })
    wait(3s)
    tab.click("Save sheet")
    expect sheet_on(bo).saved_by == "bo"
    wait(1s)
    tab.click("Save sheet")
    expect sheet_on(bo).entries == Entries { ..with_first_swell(1.2), turns }
  })
}

test "typing from before a reload doesn't undo a save that came meanwhile"
    with scenarios, test_tabs {
  play(() => {
    (ann, bo) = (joined("ann"), joined("bo"))
    save_sheet(ann, usual_sheet())
    tab = ann.open_tab("/sheets/2027-03-02")
    tab.type("Line 1 swell (m)", "1.2")
    (has_seen_it, goes_back) = (each(true, false), each(true, false))
    if not has_seen_it { tab.hide() }
    save_sheet(bo, with_first_swell(2))
    wait(3s)
    if goes_back {
      tab.show()
      tab.click("Breaks")
      tab.back()
    } else {
      tab.reload()
      tab.show()
    }

    wait(3s)
    tab.click("Save sheet")
    expect sheet_on(bo).entries == with_first_swell(2)
  })
}

test "typing is put back after a reload or Back only if nobody has saved since"
    with scenarios, test_tabs {
  play(() => {
    (ann, bo, has_news) = (joined("ann"), joined("bo"), each(false, true))
    save_sheet(ann, usual_sheet())
    tab = bo.open_tab("/sheets/2027-03-02")
    tab.type("Line 1 swell (m)", "1.2")
    if has_news {
      for entries in [with_first_swell(2), usual_sheet()] { save_sheet(ann, entries) }
    }

    if each(true, false) {
      tab.reload()
    } else {
      tab.click("Breaks")
      tab.back()
    }

    wait(3s)
    expect tab.screen().contains("You had typed: “1.2”") == has_news
    tab.click("Save sheet")
    expect sheet_on(ann).entries
      == if has_news { with_first_swell(1.5) } else { with_first_swell(1.2) }
  })
}

test "a sheet that's removed as a member corrects it isn't put back unasked"
    with scenarios, test_tabs {
  play(() => {
    (ann, bo) = (joined("ann"), joined("bo"))
    save_sheet(ann, usual_sheet())
    tab = ann.open_tab("/sheets/2027-03-02")
    tab.type("Line 1 swell (m)", "1.2")
    remove_sheet(bo)
    wait(3s)
    tab.click("Save sheet")
    expect sheet_on(ann).saved_by is none and tab.is_visible("There's no sheet for this day.")
    expect tab.value("Line 1 swell (m)") == "1.2" and is_told(tab)
  })
}

test "a Remove is stopped once by a sheet that's been entered since" with scenarios, test_tabs {
  play(() => {
    (ann, bo) = (joined("ann"), joined("bo"))
    tab = ann.open_tab("/sheets/2027-03-02")
    save_sheet(bo, usual_sheet())
    wait(3s)
    for button in ["Remove sheet", "Remove it"] { tab.click(button) }
    expect is_told(tab) and sheet_on(ann).saved_by == "bo"
    for button in ["Remove sheet", "Remove it"] { tab.click(button) }
    expect sheet_on(ann).saved_by is none
  })
}

test "a Save isn't stopped by a new name, or by another day's sheet" with scenarios, test_tabs {
  play(() => {
    Club { ann, bo, .. } = club_at_noon()
    tab = bo.open_tab("/sheets/2027-03-02")
    tab.type("Line 1 swell (m)", "1.2")
    is_renamed = each(true, false)
    if is_renamed {
      rename_member(ann, "Annie")
    } else {
      save_sheet(ann, usual_sheet(), date: "2027-03-03")
      remove_sheet(ann, date: "2027-03-03")
    }

    wait(3s)
    expect tab.is_visible(if is_renamed { "Last saved by Annie." } else { "Last saved by Ann." })
    tab.click("Save sheet")
    expect sheet_on(ann).entries == with_first_swell(1.2) and sheet_on(ann).saved_by == "Bo"
  })
}

test "a form that's left until its day is over goes, and its typing is quoted"
    with scenarios, test_tabs {
  play(() => {
    bo = club_at_noon().bo
    tab = bo.open_tab("/sheets/2027-03-02")
    tab.type("Line 1 swell (m)", "1.2")
    tab.hide()
    wait(12h + 1m)
    tab.show()
    expect tab.count(css("main form")) == 0
    expect tab.is_visible("Only the sheets for today and the next six days can be changed.")
    expect tab.screen().contains("You had typed: “1.2”") and sheet_on(bo).entries == usual_sheet()
  })
}

test "an earlier day's sheet can be read, and not changed" with scenarios, test_tabs {
  play(() => {
    ann = joined("ann")
    save_sheet(ann, usual_sheet())
    wait(28h)
    tab = ann.open_tab("/sheets/2027-03-02")
    expect tab.count(css("main form")) == 0 and tab.is_visible("Last saved by ann.")
    expect tab.texts(css(".as-saved li")) == [
      "Low tide at 6:10 am",
      "High tide at 12:20 pm",
      "Low tide at 6:40 pm",
      "From 5 am: 1.5 m, westerly",
      "From 11 am: 1.8 m, north-easterly",
    ]

    tab.visit("/sheets/2027-03-10")
    expect tab.count(css("main form")) == 0 and tab.has_text(css(".alert"), "the next six days")
  })
}
