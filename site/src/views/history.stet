// The latest changes, each with the people and jobs that it affected.
import icons { Icon }
import locale
import ../office
import ../saved { max_entries }
import ./backup { BackupButtons, BackupWarning }
import ./effect_list { EffectList }
import ./frame { Frame }

view History() at "/history" in Frame {
  <title>"History · Installer Register"</title>
  <main class="flow">
    <header>
      <hgroup>
        <h1>"History"</h1>
        <p>
          "Every change rechecks everyone. The last {max_entries} are kept here, with what each one moved."
        </p>
      </hgroup>
      <BackupButtons/>
    </header>
    <BackupWarning/>
    if office.history.is_empty() {
      <div class="empty"><Icon name={icons.history}/><p>"Nothing has been changed yet."</p></div>
    }
    <ol class="entries">
      for at, entry in office.history key at {
        <li>
          <small class="muted">{locale.date_time(entry.at)}</small>
          <div>
            <h2>{entry.summary}</h2>
            if entry.effects.is_empty() {
              <small class="muted">"No approval changed."</small>
            } else {
              <EffectList effects={entry.effects}/>
            }
          </div>
        </li>
      }
    </ol>
  </main>
}
