// Draws the children. A head is centered on the origin, and a body hangs below it.
import ../rules/children { Child }

pub type Mood = smiling | startled | glum | gleeful

type Hair = bunches | crop | curls | bob | spikes | bun | long | tuft
data Look { skin: Literal, hair: Hair, hair_color: Literal, shirt: Literal }

table look_of(child: Child) -> Look {
  :ada => look("#8d5a3b", :bunches, "#1d1412", "#ffa3b5")
  :ben => look("#f6cfae", :spikes, "#c8622a", "#9ad6f5")
  :cal => look("#d9a273", :crop, "#4a2e1c", "#a9e09a")
  :dot => look("#fbdcc4", :bunches, "#e3b34f", "#cdb4f6")
  :eli => look("#e8b98f", :curls, "#7a4a26", "#ffb877")
  :fay => look("#b87c50", :long, "#3d2117", "#f5b0e0")
  :gus => look("#8a573a", :curls, "#17110f", "#8fe3cf")
  :ivy => look("#f3c9a5", :bun, "#8a4f2a", "#d3e682")
  :joe => look("#f8d5b8", :crop, "#d1a23f", "#b3c2ff")
  :mei => look("#f0cb9e", :bob, "#15131a", "#ff9d8a")
  :pip => look("#f7cba8", :tuft, "#a5622c", "#ffd966")
}

fn look(skin: Literal, hair: Hair, hair_color: Literal, shirt: Literal) -> Look {
  Look { skin, hair, hair_color, shirt }
}

// A head by itself, for use outside a drawing.
pub view Portrait(child: Child) {
  <svg class="portrait" viewBox="-28 -32 56 56" aria-hidden="true">
    <Head child={child} mood={:smiling}/>
  </svg>
}

pub view Figure(child: Child, mood: Mood) {
  live colors = look_of(child)

  <g stroke-linecap="round" stroke-linejoin="round">
    <ellipse cy="62" rx="23" ry="5" fill="#0005"/>
    <path d="M-8 44V58M8 44V58" stroke={@colors.skin} stroke-width="7"/>
    <path d="M-13 60H-7M7 60H13" stroke="#f4f1e8" stroke-width="6"/>
    <path
      d={if mood == :gleeful { "M-17 24L-31 6M17 24L31 6" } else { "M-17 23L-27 39M17 23L27 39" }}
      stroke={@colors.skin}
      stroke-width="6"
    />
    <path d="M-15 18H15L20 45H-20Z" fill={@colors.shirt} stroke={@colors.shirt} stroke-width="6"/>
    <text class="name" y="39">{child.label}</text>
    <Head child={child} mood={mood}/>
  </g>
}

view Head(child: Child, mood: Mood) {
  live colors = look_of(child)

  <g fill={@colors.hair_color}>
    <g stroke="#ffffff40" stroke-width="1.5"><BackHair hair={@colors.hair}/></g>
    <circle r="17" fill={@colors.skin}/>
    <path d={fringe(@colors.hair)}/>
    <Face mood={mood}/>
  </g>
}

view BackHair(hair: Hair) {
  match hair {
    :bunches => {
      <circle cx="-19" cy="-12" r="8"/>
      <circle cx="19" cy="-12" r="8"/>
    }
    :curls => <path d="M-16 6A8 8 0 0 1 -21 -8A9 9 0 0 1 -13 -20A9 9 0 0 1 0 -23A9 9 0 0 1 13 -20A9 9 0 0 1 21 -8A8 8 0 0 1 16 6Z"/>
    :bob => <path d="M-21 14V0A21 21 0 0 1 21 0V14Z"/>
    :long => <path d="M-24 22Q-20 10 -20 0A20 20 0 0 1 20 0Q20 10 24 22H13V8H-13V22Z"/>
    :bun => <circle cy="-22" r="8"/>
    :crop | :spikes | :tuft => {}
  }
}

table fringe(hair: Hair) -> Literal {
  :bunches or :bun => "M-18 1A18 19 0 1 1 18 1Q5 -3 0 -12Q-5 -3 -18 1Z"
  :crop or :long   => "M-18 1A18 19 0 1 1 18 1Q12 -4 9 -11Q-2 -4 -14 -6Z"
  :curls           => "M-18 -2A18 18 0 0 1 18 -2Q12 -4 11 -9Q5 -5 0 -10Q-5 -5 -11 -9Q-12 -4 -18 -2Z"
  :bob             => "M-18 -5A18 17 0 0 1 18 -5Z"
  :spikes          => "M-17 0L-20 -16L-13 -15L-11 -25L-4 -19L1 -28L6 -19L13 -24L14 -15L20 -15L17 0L12 -9H-12Z"
  :tuft            => "M-14 -10Q-9 -18 -2 -18Q-6 -27 4 -28Q0 -23 4 -18Q11 -16 14 -10Q0 -14 -14 -10Z"
}

view Face(mood: Mood) {
  <g fill="#24160f">
    <circle cx="-6" cy="1" r="1.9"/>
    <circle cx="6" cy="1" r="1.9"/>
    <circle cx="-11" cy="7" r="3" fill="#f0605040"/>
    <circle cx="11" cy="7" r="3" fill="#f0605040"/>
    match mood {
      :smiling => <path class="lips" d="M-4.5 8Q0 12.5 4.5 8"/>
      :glum => <path class="lips" d="M-4 11Q0 7 4 11"/>
      :startled => <circle cy="10" r="3"/>
      :gleeful => <path d="M-6 7H6A6 6.5 0 0 1 -6 7Z"/>
    }
  </g>
}
