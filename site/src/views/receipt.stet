// The bill, which grows as the replay goes on, and how the walk ended.
import ../playback
import ../rules/bill { Bill }
import ../rules/replay { Ending, Replay }

table headline(ending: Ending) -> Str {
  :asleep                     => "Fast asleep"
  :sulking(:nothing_in_sight) => "It sat down, bored"
  :sulking(:torn)             => "It sat down, in two minds"
  :sulking(:blocked)          => "It sat down, stuck"
  :sulking(:hungry)           => "It sat down, worn out"
  :sulking(:wrong_way_round)  => "It's the wrong way round"
}

table explanation(ending: Ending) -> Str {
  :asleep                     => "Both halves are in bed."
  :sulking(:nothing_in_sight) => "Neither half can see anything to eat. The trails have to lead all of it into bed, with its head at the pillow."
  :sulking(:torn)             => "The halves are pulling against each other. The dotted lines show what each one wants."
  :sulking(:blocked)          => "It can see its dinner, but can't get there. The dotted lines show what it wants."
  :sulking(:hungry)           => "It has gone twenty seconds without a bite."
  :sulking(:wrong_way_round)  => "No griffin sleeps with its tail on the pillow. The eagle has to be at that end."
}

pub view Verdict(replay: Replay) {
  <div id="verdict" class="verdict" role="status">
    if playback.has_ended {
      <h3 class.sulk={replay.ending != :asleep}>{headline(replay.ending)}</h3>
      <p>{explanation(replay.ending)}</p>
    }
  </div>
}

pub view Receipt(bill: Bill) {
  <section class="receipt" aria-label="The bill">
    <h3>"The Chamberlain's Bill"</h3>
    if bill.lines.is_empty() {
      <p>
        if playback.has_ended { "Nothing was broken." } else { "Nothing broken so far…" }
      </p>
    }
    <dl>
      for line in bill.lines {
        <div><dt>"{line.count} × {line.kind.title}"</dt><dd>{line.amount.with_commas()}</dd></div>
      }
      <div class="total" class.owing={bill.total > 0}>
        <dt>"To pay"</dt><dd>"{bill.total.with_commas()} crowns"</dd>
      </div>
    </dl>
  </section>
}
