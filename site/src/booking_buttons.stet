// The buttons that book, cancel and undo, for the calendar and for a day's own screen.
import calls
import icons { Icon }
import time { Date }
import widgets/dialog
import widgets/toasts
import ../../src/bookings { OwnBooking }
import ../../src/calendar { DaySummary }
import ../../src/cancellations { OwnCancellation }
import ../../src/day { Offer }
import ../../src/standings { Standing }
import ./wording

pub view BookingButton(summary: DaySummary, is_main: Bool = false) {
  match summary.position {
    :offered(offer) => <div class="choices">
      <BookButton date={summary.date} offer={offer} is_main={is_main}/>
      if summary.undo is some(cancellation) {
        <UndoButton key={cancellation.canceled_at} cancellation={cancellation}/>
      }
    </div>
    :booked(booking, _) => <CancelButton
      key={booking.has_desk}
      booking={booking}
      is_full={summary.free == 0}
      is_on_hold={summary.is_on_hold}
    />

    // A manager who is in no team can't book, but may have canceled a desk from when they were.
    :unavailable => if summary.undo is some(cancellation) {
      <UndoButton key={cancellation.canceled_at} cancellation={cancellation}/>
    }
  }
}

pub view StandingLabel(standing: Standing) {
  <strong class="standing">
    match standing {
      :within_share => <Icon name={icons.shield_check}/>
      :borrowing(_) => <Icon name={icons.handshake}/>
      :waiting(_) => <Icon name={icons.hourglass}/>
    }
    {wording.standing(standing)}
  </strong>
}

// The class that tints a card by where its reader stands.
pub fn tint(summary: DaySummary) -> Literal {
  match summary.position {
    _ if summary.is_on_hold => "is-on-hold"
    :booked(_, :within_share) => "is-within"
    :booked(_, :borrowing(_)) => "is-borrowing"
    :booked(_, :waiting(_)) => "is-waiting"
    else => "is-unbooked"
  }
}

table verb(offer: Offer) -> Str {
  :share   => "Book a desk"
  :reclaim => "Reclaim a desk"
  :borrow  => "Borrow a desk"
  :wait    => "Join waiting list"
}

table outcome(offer: Offer) -> Str {
  :share   => "You have a desk in your team's share."
  :reclaim => "You have a desk in your team's share. A borrower has moved to the waiting list."
  :borrow  => "You're borrowing a desk."
  :wait    => "You're on the waiting list."
}

view BookButton(date: Date, offer: Offer, is_main: Bool) {
  <button
    class="book"
    class.primary={is_main}
    aria-label="{verb(offer)} on {wording.short_day(date)}"
    on.click={
      given = await Server.bookings.book(date, offer)
      toasts.show("{wording.short_day(date)}: {outcome(given)}")
    }
  >
    {verb(offer)}
  </button>
}

view UndoButton(cancellation: OwnCancellation) {
  live decision = calls.deciding_on(cancellation)
  live day = wording.short_day(cancellation.date)

  <button
    aria-label="Undo cancellation for {@day}"
    on.click={
      standing = await Server.cancellations.undo(@decision.seen)
      toasts.show("{@day}: Your booking is back. {describe_standing(standing)}")
    }
  >
    "Undo"
  </button>
}

fn describe_standing(standing: Standing) -> Text {
  match standing {
    :within_share => outcome(:share)
    :borrowing(_) => outcome(:borrow)
    :waiting(place) => "You're no. {place} on the waiting list."
  }
}

table cancel_verb(is_on_hold: Bool, has_desk: Bool) -> Str {
  true  | _     => "Cancel booking"
  false | true  => "Give up desk"
  false | false => "Leave waiting list"
}

// It asks first if the office is full, since booking again might not bring the same place back.
view CancelButton(booking: OwnBooking, is_full: Bool, is_on_hold: Bool) {
  live decision = calls.deciding_on(booking)
  live label = cancel_verb(is_on_hold, booking.has_desk)
  live full_label = "{@label} on {wording.short_day(booking.date)}"

  <button
    class="cancel ghost"
    aria-label={@full_label}
    on.click={
      detail = if is_on_hold {
        "If the day reopens, you may not get your place back."
      } else {
        "The office is full, so you may not get your place back."
      }

      if not is_full
          or await dialog.confirm(
            "{@full_label}?",
            detail: detail,
            accept: @label,
            decline: "Keep my place",
          ) {
        await Server.bookings.cancel(@decision.seen)
      }
    }
  >
    {@label}
  </button>
}
