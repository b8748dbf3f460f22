// Where an admin names the garden and says where it is.
import editing { Draft }
import widgets/combobox { Option }
import widgets/toasts
import ../../src/account
import ../../src/garden { Settings }
import ./layout { Field, Shell }

view GardenScreen() at "/garden" in Shell {
  live me = await Server.account.me()
  live settings = await Server.garden.settings()

  <title>"Garden settings"</title>
  <h1>"Garden settings"</h1>
  if @me.is_admin {
    <SettingsForm settings={@settings}/>
  } else {
    <p class="empty">"Only an admin can change these."</p>
  }
}

fn zone_option(zone: Str) -> Option { Option { value: zone, label: zone.replace("_", " ") } }

view SettingsForm(settings: Settings) {
  var draft = Draft.of(settings)
  var search = ""
  live zones = Server.garden.zones(@search)

  <form
    class="card short-form"
    edits={edit @draft}
    key={1}
    on.submit={
      await Server.garden.update(form)
      toasts.show("Saved", kind: :success)
    }
  >
    <Field label="Garden's name" value={edit @draft.name} required/>
    <div>
      <label>
        "Time zone"
        <combobox.SelectField
          value={edit @draft.zone}
          options={@zones.map(names => names.map(zone => zone_option(zone)))}
          saved={settings.zone.map(zone => zone_option(zone))}
          placeholder="Type a nearby city"
          on.search={@search = value}
        />
      </label>
    </div>
    <p class="muted">
      "A task turns late at midnight in this zone. With none, that's midnight UTC."
      " Once anyone has started a crop, a change of zone never turns the day back."
    </p>
    <footer><button class="primary">"Save"</button></footer>
  </form>
}
