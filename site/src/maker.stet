// The dialog in which a pot is made, or a draft is edited.
import widgets/dialog
import ./designs { Design, Place, Setup, fewest_places, fewest_tiers, most_places, most_tiers }
import ./levels { Sky }
import ./people { Person }
import ./pots { Pot }
import ./saving
import ./session
import ./sketch { Sketch }
import ./weighing
import ./words

const every_place: List<Place> = [Place.empty, Place.cow] + Person.all.map(it => Place.person(it))

table sky_label(sky: Sky) -> Str {
  :morning => "Morning"
  :noon    => "Noon"
  :evening => "Evening"
  :night   => "Night"
}

// `edited` names the draft whose place the new design takes.
pub view Maker(start: Design, edited: Setup? = none, on.close) {
  var title = start.title
  var sky = start.sky
  var tiers = start.setup.tiers
  var base = start.setup.base
  var width = start.setup.places.size

  // Those past the lane's end are kept, in case it's made longer again.
  var places = List.filled_by(most_places, i => start.setup.places.get(i) else Place.empty)
  var refusal: Text? = none
  live setup = Setup { places: @places[..@width], tiers: @tiers, base: @base }
  live design = Design { title: @title, sky: @sky, setup: @setup }
  live heading = if edited is none { "Make a pot" } else { "Edit the draft" }

  fn hang() {
    chosen = @design.trimmed()
    if chosen.flaw() is some(flaw) {
      @refusal = words.explain_flaw(flaw, chosen.setup)
    } else if saving.request(:hang(Pot.draft(chosen), edited)) {
      session.settle()
      on.close()
    } else {
      @refusal = words.no_room
    }
  }

  // A stray click outside an AlertDialog doesn't throw the work away.
  <dialog.AlertDialog class="maker" aria-label={@heading} on.close={on.close()}>
    <form on.submit={hang()} on.input={@refusal = none}>
      <h2>{@heading}</h2>
      <div class="preview"><Sketch design={@design}/></div>
      <div class="fields">
        <label class="title">"Title" <input autocomplete="off" value={edit @title}/></label>
        <label>
          "Sky"
          <select value={edit @sky}>
            for choice in Sky.all { <option value={choice.name}>{sky_label(choice)}</option> }
          </select>
        </label>
        <Count label="Places" low={fewest_places} high={most_places} count={edit @width}/>
        <Count label="Tiers" low={fewest_tiers} high={most_tiers} count={edit @tiers}/>
        <BaseField width={@width} tiers={@tiers} base={edit @base}/>
        for column in 0..@width {
          <PlaceField number={column + 1} place={edit @places[column]}/>
        }
      </div>
      <footer>
        if @refusal is some(reason) { <p role="alert">{reason}</p> }
        <button type="button" on.click={on.close()}>"Cancel"</button>
        <button class="primary">"Hang it"</button>
      </footer>
    </form>
  </dialog.AlertDialog>
}

view Count(label: Str, low: Int, high: Int, edit count: Int) {
  <label>
    {label}
    <select value={edit @count}>
      for choice in low..=high { <option value="{choice}">"{choice}"</option> }
    </select>
  </label>
}

// A base that no longer fits stays among the choices, so that it's never moved unasked.
view BaseField(width: Int, tiers: Int, edit base: Int) {
  <label>
    "Base"
    <select value={edit @base}>
      for column in 0..=max(width - tiers, @base) {
        <option value="{column}">
          "Places {column + 1} {if tiers == 2 { "and" } else { "to" }} {column + tiers}"
        </option>
      }
    </select>
  </label>
}

view PlaceField(number: Int, edit place: Place) {
  fn choose(name: Str) {
    @place = every_place.first_where(it => it.name() == name) else panic("not one of the choices")
  }

  <label class="place">
    "Place {number}"
    <select value={@place.name()} on.change={choose(value)}>
      for choice in every_place key choice.name() {
        <option value={choice.name()}>{words.describe_place(choice, weighing.unit)}</option>
      }
    </select>
  </label>
}
