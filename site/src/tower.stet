// The hotel as a stack of floor plans, with one night's marks and one candidate's sound on them.
import ./building { Floor, Level, Room, Row, Spot, basement }
import ./calendar
import ./cursor
import ./drafting
import ./evidence { Finding, Stay }
import ./gestures
import ./landmarks
import ./painting
import ./readout
import ./scroller { Scroller }
import ./source { Source, disturbing_level }
import ./store
import ./symbols { KindIcon, MarkIcon }

live building = store.book.building

pub view Tower() {
  <Scroller id={landmarks.frame}>
    <div
      class="tower"
      class.placing={drafting.is_open}
      role="group"
      aria-label="Rooms"
      style.--bays={@building.bays}
    >
      for level in reverse basement..=@building.roof() { <Storey level={level}/> }
    </div>
  </Scroller>
}

view Storey(level: Level) {
  live guest_floor = if level == @building.roof() { none } else { Floor.of(level) }

  <div class="storey" class.service={@guest_floor is none}>
    <div class="heading">
      if @guest_floor is some(floor) {
        <FloorHeading floor={floor}/>
      } else {
        <span class="level-name">{@building.level_name(level)}</span>
      }
    </div>
    <div class="slab" id={landmarks.slab(level)}>
      for row in Row.all {
        for bay in 1..=@building.bays { <Cell spot={Spot { level, bay, row }}/> }
      }
    </div>
  </div>
}

// The name takes the focus after a press on the button.
view FloorHeading(floor: Floor) {
  <span class="level-name" id={landmarks.floor_name(floor)} tabindex="-1">
    {@building.level_name(floor)}
  </span>
  <button
    type="button"
    class="plain rest"
    aria-label="Rest slept well on floor {floor}"
    disabled={drafting.is_open or store.book.unpainted_rooms(calendar.night, floor).is_empty()}
    on.click={gestures.click_rest_slept_well(event, floor)}
  >
    "Rest slept well"
  </button>
}

// A click places the draft, if there is one. The keyboard does that with the form's fields.
view Cell(spot: Spot) {
  live decibels = source.level_at(drafting.sounding, spot, calendar.night)

  <div
    class="cell"
    role="presentation"
    class.corridor={spot.row == :corridor}
    class.loud={@decibels >= disturbing_level}
    style.--decibels={@decibels}
    on.click={drafting.change(draft => draft.spot = spot)}
  >
    if @building.room_at(spot) is some(room) { <RoomTile room={room}/> }
    <Markers spot={spot}/>
  </div>
}

table describe(finding: Finding) -> Str {
  :explained     => "disturbed, explained"
  :unexplained   => "disturbed, unexplained"
  :false_alarm   => "quiet, but should have heard it"
  :rightly_quiet => "quiet"
  :no_evidence   => "empty"
}

view RoomTile(room: Room) {
  live stay = Stay { night: calendar.night, room }
  live mark = painting.shown_mark(@stay)
  live finding = @mark.map(painted => evidence.judge(drafting.sounding, @stay, painted))

  <button
    type="button"
    class="plain room"
    id={landmarks.tile(room)}
    aria-label="Room {room.number()}: {@finding.map(describe) else "not painted"}"
    data-mark={@mark}
    tabindex={if cursor.room == room { 0 } else { -1 }}
    on.pointerdown={gestures.press_room(event, room)}
    on.pointerenter={readout.point_at(room)}
    on.focus={
      cursor.remember(room)
      readout.point_at(room)
    }
    on.keydown={gestures.press_key_in_room(event, room)}
    on.click={gestures.click_room(event, room)}
  >
    <span class="tag">
      if @mark is some(mark) { <MarkIcon mark={mark}/> }
      "{room.number()}"
    </span>
    if @finding == :unexplained { <span class="flag">"?"</span> }
    if @finding == :false_alarm { <span class="flag">"!"</span> }
  </button>
}

view Markers(spot: Spot) {
  for source in store.book.sources if source.is_at(spot) and drafting.preview?.id != source.id {
    <Marker source={source} spot={spot}/>
  }
  if drafting.preview is some(source) and source.is_at(spot) {
    <Marker source={source} spot={spot}/>
  }
}

// The keyboard reaches each source through the schedule, so its markers aren't stops for Tab.
view Marker(source: Source, spot: Spot) {
  <button
    type="button"
    class="plain marker"
    class.suspect={drafting.sounding.any(it => it.id == source.id)}
    class.off={not source.is_active(calendar.night)}
    class.shaft={source.kind.is_shaft and spot.level != basement}
    tabindex="-1"
    aria-label="{source.name}, {@building.level_name(spot.level)}"
    data-tip={source.name}
    on.click={
      event.stop_propagation()
      drafting.start_from(source)
    }
  >
    <KindIcon kind={source.kind}/>
  </button>
}
