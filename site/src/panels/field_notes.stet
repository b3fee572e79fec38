// The challenges, each of which turns into what it teaches once it's met.
import icons { Icon }
import ../notebook
import ../rules/discoveries { Discovery }

pub view FieldNotes() {
  <section class="panel" aria-labelledby="field-notes">
    <header>
      <h2 id="field-notes">"Field notes"</h2>
      <p class="tally">"{notebook.found.size} of {Discovery.all.size} discovered"</p>
    </header>
    <ul>
      for discovery in Discovery.all {
        is_found = notebook.found.has(discovery)
        <li class.found={is_found}>
          <Icon name={if is_found { icons.sparkles } else { icons.circle_dashed }}/>
          <div>
            <strong>{discoveries.title(discovery)}</strong>
            if is_found {
              <span class="sr-only">" (discovered) "</span>
              {discoveries.lesson(discovery)}
            } else {
              {discoveries.challenge(discovery)}
            }
          </div>
        </li>
      }
    </ul>
  </section>
}
