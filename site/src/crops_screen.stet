// The list of crops.
import editing { Draft }
import icons { Icon }
import widgets/dialog
import ../../share/course { CropDetails, CropKind }
import ../../src/account
import ../../src/crops { ListedCrop }
import ./layout { Field, Shell, TextBox }

view CropsScreen() at "/crops" in Shell {
  live me = await Server.account.me()
  live all_crops = await Server.crops.list()
  var is_adding = false

  <title>"Crops"</title>
  <header>
    <hgroup>
      <h1>"Crops"</h1>
      <p>"Each crop is a short course, which runs at the pace of your own plants."</p>
    </hgroup>
    if @me.is_mentor {
      <button class="primary" on.click={@is_adding = true}>
        <Icon name={icons.plus}/>"New crop"
      </button>
    }
  </header>
  if @all_crops.is_empty() { <p class="empty">"There are no crops yet."</p> }
  <ul class="cards">
    for crop in @all_crops { <CropCard crop={crop}/> }
  </ul>
  if @is_adding { <NewCropDialog on.close={@is_adding = false}/> }
}

view CropCard(crop: ListedCrop) {
  <li class="card crop-card">
    <h2>{crop.details.name}</h2>
    <p class="muted">{crop.details.about}</p>
  </li>
}

view NewCropDialog(on.close) {
  var draft = Draft<CropDetails>.blank()

  <dialog.Dialog aria-label="New crop" on.close={on.close()}>
    <h2>"New crop"</h2>
    <form
      edits={edit @draft}
      key={1}
      on.submit={
        _ = await Server.crops.add(form)
        await on.close()
      }
    >
      <CropFields crop={edit @draft}/>
      <footer>
        <button type="button" on.click={on.close()}>"Cancel"</button>
        <button class="primary">"Add crop"</button>
      </footer>
    </form>
  </dialog.Dialog>
}

view CropFields(edit crop: Draft<CropDetails>) {
  <Field label="Name" value={edit @crop.name} required autofocus/>
  <label>
    "Kind"
    <select value={edit @crop.kind}>
      for kind in CropKind.all { <option value={kind.name}>{kind.label}</option> }
    </select>
  </label>
  <TextBox label="About this crop" value={edit @crop.about}/>
}
