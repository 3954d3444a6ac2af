// The lists of people on a day's screen.
import avatar { Avatar }
import widgets/relative_time { RelativeTime }
import ../../src/calendar { ShareUse }
import ../../src/roster { Attendee }

// Beyond this many, one tile stands for all of a team's unused desks.
const max_unused_tiles = 12

pub view TeamCard(team: ShareUse, people: [Attendee]) {
  live unused = team.share - team.used

  <div class="card stack team">
    <div class="row">
      <h3>{team.name}</h3>
      <p class="muted end">{describe_use(team)}</p>
    </div>
    <ul class="desks">
      for i, person in people if person.standing is not :waiting(_) key i {
        is_borrowing = person.standing is :borrowing(_)
        <li class={if is_borrowing { "is-borrowing" } else { "is-within" }} class.me={person.is_me}>
          <Avatar name={person.name} aria-hidden="true"/>
          <div>
            <span>{label(person)}</span>
            if is_borrowing { <small>"Borrowing"</small> }
          </div>
        </li>
      }
      if @unused > max_unused_tiles {
        <li class="vacant">"{@unused} unused"</li>
      } else {
        for i in 0..max(0, @unused) key i { <li class="vacant">"Unused share"</li> }
      }
    </ul>
  </div>
}

fn label(person: Attendee) -> Text {
  if person.is_me { "{person.name} (you)" } else { person.name }
}

fn describe_use(team: ShareUse) -> Text {
  if team.share == 0 {
    return if team.used > 0 {
      "No share that day, borrowing {team.used}"
    } else {
      "No share that day"
    }
  }

  if team.used > team.share {
    return "Share of {team.share}, borrowing {team.used - team.share}"
  }

  if team.used < team.share {
    return "Share of {team.share}, {team.share - team.used} unused"
  }

  "Share of {team.share}, all used"
}

// Says who has booked a closed day, and not who has a desk.
pub view ClosedDayList(people: [Attendee]) {
  <div class="stack kept">
    <h2>"Who has booked"</h2>
    if people.is_empty() {
      <p class="muted">"Nobody has booked."</p>
    } else {
      <ul class="list">
        for i, person in people key i {
          <li><Booker person={person}/></li>
        }
      </ul>
    }
  </div>
}

pub view BorrowerList(people: [Attendee]) {
  <Queue
    class="borrowers"
    title="First to be displaced"
    rule="The latest borrower from the team furthest over its share goes first."
    empty="Nobody is borrowing."
    people={people.filter(person => person.standing is :borrowing(_))}
  />
}

pub view WaitingList(people: [Attendee]) {
  <Queue
    class="waiting-list"
    title="Waiting list"
    rule="Anyone whose team has share left goes first, and then whoever booked first."
    empty="Nobody is waiting."
    people={people.filter(person => person.standing is :waiting(_))}
  />
}

fn place_of(person: Attendee) -> Int {
  match person.standing {
    :borrowing(place) | :waiting(place) => place
    :within_share => 0
  }
}

view Queue(title: Str, rule: Str, empty: Str, people: [Attendee], ...div) {
  <div class="stack" ...>
    <hgroup>
      <h2>{title}</h2>
      <p>
        {if people.is_empty() { empty } else { rule }}
      </p>
    </hgroup>
    if not people.is_empty() {
      <ol class="list">
        for person in people.sorted_by(place_of) key place_of(person) {
          <li>
            <span class="place">{place_of(person)}</span>
            <Booker person={person}/>
            if person.was_displaced { <span class="badge warning">"Displaced"</span> }
          </li>
        }
      </ol>
    }
  </div>
}

view Booker(person: Attendee) {
  <div>
    <span class="name">{label(person)}</span>
    <small>"{person.team}, booked " <RelativeTime at={person.booked_at} is_past={true}/></small>
  </div>
}
