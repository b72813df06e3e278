// Loading the sample farm, and clearing it away.
import widgets/dialog
import ../../src/sample

pub view LoadSampleButton() {
  live may_load = Server.sample.may_load()

  if @may_load == true {
    <button on.click={await Server.sample.load()}>"Try a sample farm"</button>
  }
}

pub view SampleNotice(may_manage: Bool) {
  action clear() {
    skip if running

    is_sure = await dialog.confirm(
      "Clear the sample farm?",
      detail: "Every field, rain, report and crew is erased, including any that you've added. People's accounts stay.",
      accept: "Erase it all",
      is_destructive: true,
    )

    if is_sure { await Server.sample.clear() }
  }

  <p class="sample-notice">
    "This is a sample farm. Clear it before you enter your own."
    if may_manage {
      <button class="link" on.click={clear()}>"Clear the sample"</button>
    }
  </p>
}
