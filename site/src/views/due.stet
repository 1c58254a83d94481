// Whether the order will be sewn on time, as the main answer and the sheet both say it.
import locale
import ../job
import ../rules/wording/lateness

pub view Due() {
  deadline = job.deadline else return

  <div class="due" class.late={deadline.is_late()}>
    <b>{lateness.deadline_headline(deadline)}</b>
    <span>{lateness.deadline_details(deadline, day => locale.date(day))}</span>
    if job.quoted_deadline is some(quoted) and quoted.is_late() != deadline.is_late() {
      " "
      <span>
        if deadline.is_late() { "The quote would be on time." } else { "The quote would be late." }
      </span>
    }
  </div>
}
