import ../frame { Frame }
import ../parts/backup { Backup }
import ../parts/cargo_rules { CargoRules }
import ../parts/ports { Ports }
import ../parts/unread { UnreadTexts }

view Setup() at "/setup" in Frame {
  <title>"Setup"</title>
  <header><h1>"Setup"</h1></header>
  <div class="columns setup">
    <Ports/>
    <CargoRules/>
  </div>
  <Backup/>
  <UnreadTexts/>
}
