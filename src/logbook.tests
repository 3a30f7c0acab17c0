import test_tabs { BrowserTab, css }
import server/scenarios
import ./main { play }
import ./testing/accounts { captain, joined }
import ./testing/actions { add_spot, log_session }
import ./testing/samples { surf }
import ./testing/screens { column }

with scenarios, test_tabs

test "a logbook has its owner's sessions alone, newest first, and their totals" {
  play(() => {
    (ann, bo, cap) = (joined("ann"), joined("bo"), captain())
    (point, reef) = (add_spot(cap, "The Point"), add_spot(cap, "The Reef"))
    tab = ann.open_tab("/logbook")
    expect tab.has_text(css("main"), "Nothing here yet.")

    _ = log_session(bo, surf(point, rating: 1))
    _ = log_session(ann, surf(point, at: "16:30", swell: 0.8, wind: :calm, rating: 2, note: "Tiny"))
    _ = log_session(ann, surf(reef, date: "2024-12-25", swell: 10, tide: :low, rating: 5))
    _ = log_session(ann, surf(point, swell: 2, wind: :south_east, tide: :high))
    tab.reload()
    expect tab.texts(css(".stats dd")) == ["3", "2", "3.7"]
    expect column(tab, 1) == ["1 Mar 2027, 4:30 pm", "1 Mar 2027, 6:00 am", "25 Dec 2024, 6:00 am"]
    expect column(tab, 2) == ["The Point", "The Point", "The Reef"]
    expect column(tab, 3) == ["0.8 m", "2.0 m", "10.0 m"]
    expect column(tab, 4) == ["Calm", "SE", "W"] and column(tab, 5) == ["Mid", "High", "Low"]
    expect tab.count(css("tbody tr:nth-child(1) .lit")) == 2 and column(tab, 7)[0] == "Tiny"

    expect tab.attribute(css("tr:nth-child(2) .wind-arrow"), "style")?.contains("135deg") == true

    tab.click("Edit 25 Dec 2024, 6:00 am")
    expect tab.value("Swell in metres") == "10.0"
  })
}

test "a logbook can be searched, filtered, sorted and paged" {
  play(() => {
    (ann, point) = (joined("ann"), add_spot(captain(), "The Point"))
    _ = log_session(
      ann,
      surf(point, at: "05:00", swell: 3, tide: :low, rating: 3, note: "Big sets"),
    )
    _ = log_session(ann, surf(point, at: "09:00", swell: 1, wind: :east, rating: 5))
    _ = log_session(ann, surf(point, at: "13:00", swell: 2, rating: 2))
    (query, swells) = each(
      ("search=BIG", "3.0 m"),
      ("filter=conditions.wind:west", "2.0 m, 3.0 m"),
      ("filter=conditions.tide:mid", "2.0 m, 1.0 m"),
      ("sort=conditions.swell", "1.0 m, 2.0 m, 3.0 m"),
      ("sort=-rating", "1.0 m, 3.0 m, 2.0 m"),
      ("page_size=2&page=2", "3.0 m"),
    )

    expect column(ann.open_tab("/logbook?{query}"), 3).join(", ") == swells
  })
}

test "a search for rocks at Rocky Point finds just the sessions that mention them" {
  play(() => {
    (ann, point) = (joined("ann"), add_spot(captain(), "Rocky Point"))
    _ = log_session(ann, surf(point, note: "Hit a rock"))
    _ = log_session(ann, surf(point, at: "09:00", note: "Glassy"))
    expect column(ann.open_tab("/breaks/{point}?search=rock"), 7) == ["Hit a rock"]
  })
}

test "a search of either table finds just the rows whose name or note has each word" {
  play(() => {
    (sandy, rocky, cap) = (joined("sandy"), joined("rocky"), captain())
    (bay, point) = (add_spot(cap, "sandy bay"), add_spot(cap, "rocky point"))
    for i, note in ["sand", "rock", "bay", "glassy"] {
      for member in [copy sandy, copy rocky] {
        _ = log_session(member, surf(bay, at: "0{i}:00", note: note))
        _ = log_session(member, surf(point, at: "0{i}:30", note: note))
      }
    }

    address: Text = each("/logbook", "/breaks/{bay}", "/breaks/{point}")
    tab = sandy.open_tab(address)
    all_rows = names_and_notes(tab, "sandy")
    expect all_rows.size == 8
    for words in ["sand", "rock", "bay", "point", "glassy", "sandy rock", "rocky bay"] {
      tab.visit("{address}?search={words.replace(" ", "+")}")
      expect names_and_notes(tab, "sandy")
        == all_rows.filter(row => words.split(' ').list().all(word => row.contains(word)))
    }
  })
}

fn names_and_notes(tab: BrowserTab, own_name: Str) -> List<Text> {
  (names, notes) = (column(tab, 2), column(tab, 7))
  List.filled_by(notes.size, i => "{names[i].replace("You", own_name)} {notes[i]}")
}
