// The list of crops.
import icons { Icon }
import ../../src/account
import ../../src/crops { ShownCrop }
import ../../src/examples
import ./crop_forms { NewCropDialog }
import ./drawings { Emblem }
import ./layout { Shell }

view CropsScreen() at "/crops" in Shell {
  live me = await Server.account.me()
  live all_crops = await Server.crops.list()
  var is_adding = false

  <title>"Crops"</title>
  <header>
    <hgroup>
      <h1>"Crops"</h1>
      <p>"Each crop is a short course, which runs at the pace of your own plants."</p>
    </hgroup>
    if @me.is_mentor {
      <button class="primary" on.click={@is_adding = true}>
        <Icon name={icons.plus}/>"New crop"
      </button>
    }
  </header>
  if @all_crops.is_empty() and @me.is_mentor {
    <div class="empty">
      <p>"Write your first crop, or begin with some that you can edit."</p>
      <button on.click={await Server.examples.add()}>"Add three example crops"</button>
    </div>
  } else if @all_crops.is_empty() {
    <p class="empty">"Your mentors haven't opened any crops yet."</p>
  }
  <ul class="cards">
    for crop in @all_crops { <CropCard crop={crop}/> }
  </ul>
  if @is_adding { <NewCropDialog on.close={@is_adding = false}/> }
}

view CropCard(crop: ShownCrop) {
  <li class="card crop-card">
    <Emblem kind={crop.details.kind}/>
    <div>
      <h2><a class="covers-card" href="/crops/{crop.id}">{crop.details.name}</a></h2>
      <p class="muted">{crop.tasks.size.with_noun("task", "tasks")}</p>
    </div>
    if not crop.is_open { <span class="badge">"Closed"</span> }
    <p class="about">{crop.details.about}</p>
  </li>
}
