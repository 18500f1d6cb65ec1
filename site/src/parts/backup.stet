// Taking the register out of the browser, and putting another in its place.
import browser
import icons { Icon }
import json
import time
import uploads
import widgets/dialog
import widgets/toasts
import ../desk
import ../edits
import ../rules/register { Register }
import ../rules/sample { sample }

pub view Backup() {
  <section>
    <hgroup>
      <h2>"Your data"</h2>
      <p>"The register is kept only in this browser, so download a copy now and then."</p>
    </hgroup>
    <div class="row">
      <button on.click={download()}><Icon name={icons.download}/>"Download a copy"</button>
      <uploads.FileButton
        accept=".json"
        multiple={false}
        on.files={for file in value { restore(file) }}
      >
        <Icon name={icons.upload}/>"Open a copy"
      </uploads.FileButton>
      <button class="ghost" on.click={await offer(sample(Clock.now()), "the sample")}>
        "Reload the sample"
      </button>
      <button class="ghost" on.click={await offer(Register(), "an empty one")}>
        "Start empty"
      </button>
    </div>
  </section>
}

fn download() {
  Files.download(
    File([json.encode(desk.register)], "freight-register-{time.date(Clock.now())}.json")
  )
}

action restore(file: File) {
  skip if running

  if await Files.read_text(file) is some(text) and register.read_copy(text) is some(copied) {
    await offer(copied, "this copy")
  } else {
    toasts.show("That file isn't a register, or it breaks the register's rules.", kind: :error)
  }
}

fn offer(replacement: Register, name: Str) {
  detail = "Every shipment, container, sailing and port that's here now will go."
  if await dialog.confirm(
    "Replace the register with {name}?",
    detail,
    accept: "Replace",
    is_destructive: true,
  ) {
    edits.replace_register(replacement)
  }
}
