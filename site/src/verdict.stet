// What the evidence says about the candidate that's showing.
import ./candidate { Candidate, Member }
import ./drafting
import ./inquiry
import ./ranking { pair_margin }

pub view Verdict() {
  <section class="panel verdict" aria-label="Verdict">
    if inquiry.complaints == 0 {
      <h2>"No complaints yet"</h2>
      <p class="muted">"Pick a night, and paint the rooms whose guests were disturbed."</p>
    } else if inquiry.candidate is some(candidate) {
      <Summary candidate={candidate}/>
    } else {
      <h2>"No suspects yet"</h2>
      <p class="muted">
        "Add the machines and spaces that could explain {inquiry.complaints.with_noun("complaint", "complaints")}."
      </p>
      <button class="primary" on.click={drafting.start_new()}>"Add the first source"</button>
    }
  </section>
}

view Summary(candidate: Candidate) {
  live tally = candidate.tally
  live is_leader = inquiry.leader?.ids() == candidate.ids()

  <header>
    <div>
      <p class="standing">
        if @is_leader {
          "Best explanation"
        } else if inquiry.leader is none {
          "No suspect explains anything"
        } else {
          "Your pick · "
          <button class="link" on.click={inquiry.follow_leader()}>"Back to the best"</button>
        }
      </p>
      <h2>{candidate.name()}</h2>
    </div>
    <p class="dial" style.--fit="{@tally.fit()}%"><strong>"{@tally.fit()}%"</strong>" fit"</p>
  </header>
  <p class="sum">
    <strong>"{@tally.explained}"</strong>" explained + "
    <strong>"{@tally.unexplained}"</strong>
    " unexplained = {inquiry.complaints.with_noun("complaint", "complaints")}"
  </p>
  for member in candidate.members if not member.source.is_measured key member.source.id {
    <p class="fitted">{describe_fit(member)}</p>
  }
  if @is_leader { <Doubts leader={candidate}/> } else { <PassedOver pick={candidate}/> }
}

view PassedOver(pick: Candidate) {
  leader = inquiry.leader else return
  best_single = inquiry.ranked.first_where(it => it.members.size == 1) else return

  if pick.tally.fit() > leader.tally.fit() {
    <p class="doubt">
      "This fits better than the best explanation, but was passed over. "
      "A pair with an unmeasured source has to fit at least {pair_margin} points better than the best single source, "
      "and {best_single.name()} fits {best_single.tally.fit()}%."
    </p>
  }
}

fn describe_fit(member: Member) -> Text {
  (source, fitted) = (member.source, member.fitted_loudness)
  over = fitted - source.loudness
  distance = if over == 0 {
    "which is"
  } else {
    "{over.abs()} dB {if over > 0 { "over" } else { "under" }}"
  }

  "{source.name} fits best at {fitted} dB, {distance} its setting."
}

view Doubts(leader: Candidate) {
  live rival = inquiry.shortlist.first_where(
    it => it.ids() != leader.ids() and it.tally.fit() == leader.tally.fit()
  )

  if inquiry.doubt == :poor_fit {
    <p class="doubt">"Even this fits poorly. A source may be missing, or in the wrong place."</p>
  } else if inquiry.doubt == :nothing_quiet {
    <p class="doubt">"No room is confirmed quiet yet, so nothing counts against a loud source."</p>
  } else if @rival is some(rival) {
    <p class="doubt">"{rival.name()} fits just as well. Paint more rooms to tell them apart."</p>
  }
}
