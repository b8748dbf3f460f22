// Pictures of crops. They only decorate words that are on the screen too.
import icons { Icon }
import ../../share/course { CropKind }
import ../../share/milestones { Milestone }

table icon_for(kind: CropKind) -> icons.Drawing {
  :pods    => icons.bean
  :leaves  => icons.leafy_green
  :roots   => icons.carrot
  :fruit   => icons.cherry
  :flowers => icons.flower_2
}

pub view Emblem(kind: CropKind) {
  <span class="emblem kind-{kind.name}"><Icon name={icon_for(kind)}/></span>
}

// A slice of a bed, with the plant at this stage. One that isn't reached yet is drawn faintly.
pub view Plant(kind: CropKind, stage: Milestone, is_reached: Bool = true) {
  <svg
    class="plant kind-{kind.name}"
    class.unreached={not is_reached}
    viewBox="0 0 80 80"
    aria-hidden="true"
  >
    <circle class="sky" cx="40" cy="40" r="40"/>
    <path class="soil" d="M3.3 56Q22 51 40 54T76.7 56A40 40 0 0 1 3.3 56Z"/>
    match stage {
      :sown => <Seed/>
      :sprouted => <Seedling/>
      :flowered => <Blossom/>
    }
  </svg>
}

view Seed() {
  <path class="stake" d="M56 56V38"/>
  <rect class="petal" x="48" y="29" width="16" height="11" rx="2"/>
  <ellipse class="seed" cx="36" cy="65" rx="6.5" ry="4.5" transform="rotate(-20 36 65)"/>
  <path class="rain" d="M24 26l-2 6M34 19l-2 6M33 35l-2 6"/>
}

view Seedling() {
  <path class="root" d="M40 55v13M40 60l-6 5M40 62l6 5"/>
  <path class="stem" d="M40 55V38"/>
  <path class="leaf" d="M40 42C29 44 23 38 22 29c11-1 18 4 18 13Z"/>
  <path class="leaf" d="M40 39c0-10 7-16 19-15-1 10-8 16-19 15Z"/>
}

view Blossom() {
  <path class="root" d="M40 55v18M40 59l-11 7M40 61l11 7M40 67l-5 5"/>
  <path class="stem" d="M40 55V24"/>
  <path class="leaf" d="M40 50c-9 2-16-2-18-10 9-2 16 2 18 10Z"/>
  <path class="leaf" d="M40 47c2-8 9-12 18-10-2 8-9 12-18 10Z"/>
  for turn in 0..6 {
    <ellipse class="petal" cx="40" cy="14" rx="4.5" ry="6.5" transform="rotate({turn * 60} 40 22)"/>
  }
  <circle class="heart" cx="40" cy="22" r="4.5"/>
}
