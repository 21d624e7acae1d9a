// Where and when cows are moved, which both forms for a move ask.
import editing { Draft }
import time { Date }
import ../../src/pens
import ./form_parts { Field }
import ./today { current_day }

pub data Destination { pen_id: Text, date: Date }

pub view DestinationFields(farm: Text, edit to: Draft<Destination>) {
  live farm_pens = Server.pens.list(farm)
  live today = current_day()

  <div>
    <label>
      "To pen"
      <select value={edit @to.pen_id} required>
        <option value="">"Choose a pen"</option>
        for pen in @farm_pens else [] { <option value={pen.id}>{pen.details.name}</option> }
      </select>
    </label>
    if @farm_pens is some(known) and known.is_empty() {
      <small><a href="/farms/{farm}/setup">"Add your pens first."</a></small>
    }
  </div>
  <Field label="Day of the move" type="date" value={edit @to.date} max="{@today.date}" required/>
}
