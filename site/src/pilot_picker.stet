// The list from which the crew choose a pilot, for a new card or a hand-over.
import ../../src/pilots { ListedPilot }

pub view PilotPicker(label: Str, pilots: [ListedPilot], chosen_id: Str, on.choose: Text) {
  live is_listed = pilots.any(listed => listed.id == chosen_id)

  <div>
    <label>
      {label}
      <select
        name="pilot"
        data-never-store=""
        value={if @is_listed { chosen_id } else { "" }}
        on.change={on.choose(value)}
        required
      >
        if not @is_listed { <option value="">"Choose a pilot"</option> }
        for listed in pilots { <option value={listed.id}>{listed.name}</option> }
      </select>
    </label>
  </div>
}
