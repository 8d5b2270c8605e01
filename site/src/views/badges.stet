// The verdict on a position, and the marks that its turn has earned.
import ../rules/verdict { Verdict }
import ../words

pub view Badges(verdict: Verdict) {
  <span class="badge" class.success={verdict.win is not none}>{words.prospect(verdict.win)}</span>
  if verdict.is_missed_win { " " <span class="badge warning">"missed win"</span> }
  if verdict.is_slip { " " <span class="badge danger">"slip"</span> }
}
