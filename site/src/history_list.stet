// Who changed each of a passage's measurements, and when.
import avatar { Avatar }
import widgets/relative_time { RelativeTime }
import ../../src/measurements

pub view HistoryList(passage_id: Text) {
  live history = Server.measurements.history(passage_id)

  entries = @history else return

  <section>
    <h2>"History"</h2>
    if entries.is_empty() { <p class="empty">"Nobody has measured this passage yet."</p> }
    <ul class="list history">
      for entry in entries {
        <li>
          <Avatar name={entry.surveyor}/>
          <div>
            <p>"{entry.surveyor} {entry.deed}"</p>
            <small><RelativeTime at={entry.at} is_past={true}/></small>
          </div>
        </li>
      }
    </ul>
  </section>
}
