// Choosing a screen reader.
import widgets/toasts
import ../../share/software { Software }
import ../../src/profile
import ./links

pub view SoftwareOptions() {
  <option value="">"Choose one"</option>
  for choice in Software.all { <option value={choice.name}>{choice.label}</option> }
}

// Records a shopper's screen reader. It waits for the button, since arrowing through a select
// changes it at each step.
pub view OwnSoftwareForm(saved: Software?) {
  fn save(software: Software) {
    await Server.profile.set_software(software)
    toasts.show("Saved. You'll get the verdicts for {software.label}.", kind: :success)
  }

  // allow(unchecked-edit): Only its owner can set this one value, and their latest choice should win.
  <form class="card" on.submit={await save(form)}>
    <div>
      <label>
        "The screen reader you use"
        <select name="software" value={saved?.name else ""} required><SoftwareOptions/></select>
      </label>
    </div>
    <footer><button class="primary">"Save screen reader"</button></footer>
  </form>
}

// Links to the stores as they are for each screen reader. Following one saves nothing.
pub view SoftwareLinks() {
  <ul class="software-links" role="list">
    for choice in Software.all {
      <li><a href={links.home(choice)}>{choice.label}</a> <small>{choice.runs_on}</small></li>
    }
  </ul>
}
