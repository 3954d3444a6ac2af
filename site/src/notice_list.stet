// What has happened to the reader's bookings since they made them.
import icons { Icon }
import widgets/relative_time { RelativeTime }
import ../../src/news { News }
import ../../src/notices { ShownNotice }
import ./wording

pub view NoticeList(shown: [ShownNotice]) {
  <div class="stack notices" role="status" tabindex="-1">
    for notice in shown {
      day = wording.long_day(notice.date)
      has_desk = notice.news is :moved(true) | :reopened(true)
      <div class="alert" class.success={has_desk} class.warning={not has_desk}>
        <Icon name={icons.bell}/>
        <p>
          <a href="/days/{notice.date}">{describe(notice.news, day)}</a>
          <RelativeTime class="muted" at={notice.at} is_past={true}/>
        </p>
        <button
          class="ghost small"
          aria-label="Dismiss the notice for {day}"
          on.click={await Server.notices.dismiss(notice)}
        >
          "Dismiss"
        </button>
      </div>
    }
  </div>
}

fn describe(latest: News, day: Str) -> Text {
  match latest {
    :moved(true) => "You now have a desk on {day}."
    :moved(false) => "You no longer have a desk on {day}, and are on the waiting list."
    :closed => "The office is closed on {day}."
    :reopened(true) => "The office is open again on {day}, and you have a desk."
    :reopened(false) => "The office is open again on {day}, and you're on the waiting list."
  }
}
