// main.tests runs such jobs, from the data of the last build that made them.
import json

fn saved_job(fields: Str) -> MailJob {
  json.decode<MailJob>(`{"person_id": "bo", "date": "2027-03-04"` + fields + "}")
}

test "a job with no timing, or today's, isn't a pause" {
  expect not is_pause(saved_job(each("", `, "timing": "at_once", "cause": "schedule"`)))
}

test "an old pause only holds news that hadn't been mailed" {
  waiting = saved_job(`, "timing": "after_pause", "cause": "schedule"`)
  expect is_pause(waiting) and held_by(waiting) == :schedule

  mailed = saved_job(`, "timing": "only_pause", "cause": "schedule"`)
  expect is_pause(mailed) and held_by(mailed) is none
}
