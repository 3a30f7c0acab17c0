// The groups of fields that a session's forms are made of. Its rating is in pickers.stet.
import editing { Draft }
import ../../share/conditions { Conditions, Tide, Wind }
import ../../src/sessions { SessionDetails }
import ../../src/spots { ListedSpot }
import ../../src/state { Note }
import ./layout { Field }
import ./pickers { Compass, TideChoice, Tides, WindChoice }

pub view SpotField(edit spot_id: Draft<Text>, all_spots: [ListedSpot]) {
  // A break stays on offer if it's retired once it has been chosen, so the server can say why not.
  live choices = all_spots.filter(it => not it.is_retired or it.id == @spot_id.text())

  <div>
    <label>
      "Break"
      <select value={edit @spot_id} required>
        <option value="">"Choose a break"</option>
        for spot in @choices { <option value={spot.id}>{spot.details.name}</option> }
      </select>
    </label>
  </div>
}

pub view DateAndTimeFields(edit details: Draft<SessionDetails>, ...div) {
  <div class="pair" ...>
    <Field label="Date" type="date" value={edit @details.date} required/>
    <Field label="Paddled out at" type="time" value={edit @details.time} required/>
  </div>
}

// One of the three conditions.
pub type Part = swell | wind | tide

// `on.choose` says that the member has entered one of them, even as it already was.
pub view ConditionFields(edit sea: Draft<Conditions>, on.choose: Part) {
  <div class="pair wraps">
    <div class="stack">
      <Field
        label="Swell in metres"
        inputmode="decimal"
        placeholder="As forecast, such as 1.5"
        value={edit @sea.swell}
        on.input={on.choose(:swell)}
        required
      />
      <Tides>
        for tide in Tide.all {
          <TideChoice
            tide={tide}
            checked={edit @sea.tide}
            on.click={on.choose(:tide)}
            on.change={on.choose(:tide)}
          />
        }
      </Tides>
    </div>
    <Compass>
      for wind in Wind.all {
        <WindChoice
          wind={wind}
          checked={edit @sea.wind}
          on.click={on.choose(:wind)}
          on.change={on.choose(:wind)}
        />
      }
    </Compass>
  </div>
}

pub view NoteField(edit note: Draft<Note>) {
  <div>
    <label>
      "Note"
      <textarea
        value={edit @note}
        placeholder="The banks, the crowd, the board you wished you'd brought"
      ></textarea>
    </label>
  </div>
}
