// What has happened to the reader's bookings since they made them.
import icons { Icon }
import widgets/relative_time { RelativeTime }
import ../../src/notices { ShownNotice }
import ./wording

pub view NoticeList(shown: [ShownNotice]) {
  <div class="stack notices" role="status" tabindex="-1">
    for notice in shown {
      day = wording.long_day(notice.date)
      <div class="alert" class.success={notice.has_desk} class.warning={not notice.has_desk}>
        <Icon name={icons.bell}/>
        <p>
          <a href="/days/{notice.date}">
            if notice.has_desk {
              "You now have a desk on {day}."
            } else {
              "You no longer have a desk on {day}, and are on the waiting list."
            }
          </a>
          <RelativeTime class="muted" at={notice.at} is_past={true}/>
        </p>
        <button
          class="ghost small"
          aria-label="Dismiss the notice for {day}"
          on.click={await Server.notices.dismiss(notice)}
        >
          "Dismiss"
        </button>
      </div>
    }
  </div>
}
