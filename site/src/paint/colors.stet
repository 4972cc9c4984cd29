// The colors of each wood, and of the marks that are drawn over all of them.
import ../forest { Wood }

pub const ink = "#1c1510"
pub const cream = "#f8efdc"
pub const label = "#b9c4ad"
pub const met = "#2c6e3f"
pub const too_many = "#c4302b"
pub const moss = "#a9d66b"
pub const shelter = "#5cc2ff"
pub const hint = "#ff9de6"

// Smooth bark has short dashes across it, and rough bark has long furrows down it.
pub type Grain = smooth | rough

pub data Look {
  bark: Text,
  grain: Grain,

  // A fungus's bands, from its rim to where it joins the bark.
  bands: List<Text>,
}

pub fn look_of(wood: Wood) -> Look {
  match wood {
    :hazel => Look {
      bark: "#55432f",
      grain: :smooth,
      bands: ["#fbe9c6", "#eeb765", "#d98e3c", "#e8a856", "#a85f28"],
    }
    :birch => Look {
      bark: "#bdbaab",
      grain: :smooth,
      bands: ["#ffd9b0", "#ff9447", "#ee6424", "#fa7e35", "#c2431a"],
    }
    :beech => Look {
      bark: "#4e564d",
      grain: :smooth,
      bands: ["#f6f0df", "#c79a5e", "#54769c", "#dcc9a0", "#6e4a30"],
    }
    :pine => Look {
      bark: "#59392a",
      grain: :rough,
      bands: ["#fff3d6", "#f2b544", "#d9532b", "#96322a", "#573340"],
    }
    :oak => Look {
      bark: "#443a2d",
      grain: :rough,
      bands: ["#fff3a6", "#ffd23e", "#ff9f2e", "#ffb844", "#e8701f"],
    }
  }
}
