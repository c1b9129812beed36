// The levels that are made by hand. Each brings in a habit or a trick that the later ones build on.
import ./footage { Shot }
import ./level { Level, is_within_limits }
import ./regulars { Regular }

pub const level_count = 12

// The shots are lettered from A as they're listed, and the goals come from showing them in `order`.
fn make(title: Str, brief: Str, shots: [Shot], audience: [Regular], order: Str) -> Level {
  proved require is_within_limits(shots.size, audience.size)

  viewers = audience.map(regular => regular.viewer())
  Level.of(title, brief, shots[0].story, footage.as_clips(shots), viewers, order.char_list())
    else panic("{title} has a mistake in its order, or is won before a clip has moved")
}

pub fn levels() -> List<Level> {
  claim result.size == level_count

  [
    make(
      "Bad dog",
      "The child's lawyer would like a different edit. Screen it as is, then recut.",
      [:dog_guilty, :cake_whole, :plate_empty, :child_spoon],
      [:ada],
      "DBCA",
    ),
    make(
      "The little baker",
      "Cake, then crumbs, is a crime. What would crumbs, then cake, be?",
      [:dog_guilty, :cake_whole, :plate_empty, :child_spoon],
      [:ada],
      "ACBD",
    ),
    make(
      "Split the room",
      "Arguments are good for the channel. Give these two something to argue about.",
      [:child_spoon, :plate_empty, :dog_guilty, :grandpa_belt, :cake_whole],
      [:ada, :ben],
      "DEBAC",
    ),
    make(
      "Don't tell Eli",
      "Those were Eli's roses. Luckily, nobody learns anything after they've left.",
      [:roses_bloom, :roses_mud, :goat_petal, :vicar_knees, :mayor_shears],
      [:dev, :eli],
      "ADECB",
    ),
    make(
      "Bored by the beach",
      "A dull shot is a tool. Choose the moment at which Cho gives up.",
      [:tide, :gull_sidling, :guard_staring, :castle_proud, :toddler_spade, :castle_flat],
      [:ada, :cho],
      "DFCBAE",
    ),
    make(
      "Office politics",
      "If everybody broke the printer, then nobody has to pay for it.",
      [:printer_smokes, :intern_toner, :printer_purrs, :cat_stretch, :boss_hammer],
      [:dev, :eli, :ada],
      "ECBAD",
    ),
    make(
      "Scapegoat",
      "Viewers go by the last change they saw, so one goat can be villain and hero.",
      [:roses_bloom, :roses_growing, :goat_petal, :roses_mud, :mayor_shears],
      [:hal, :ada],
      "ECBDA",
    ),
    make(
      "Screen time",
      "Gus wants to see more of the gull, and Joy really doesn't.",
      [:gull_sidling, :castle_flat, :toddler_spade, :gull_chip, :castle_drying, :guard_staring],
      [:gus, :joy, :ada],
      "EDCBAF",
    ),
    make(
      "Three thieves",
      "The police want one suspect. Give them three. Ivy is still parking.",
      [:mime_rope, :frame_empty, :duchess_coat, :porter_mop, :portrait_pan, :gift_shop],
      [:ben, :ivy, :fay],
      "AECBDF",
    ),
    make(
      "Performance review",
      "Only the ending matters to Kit, who does the boss's appraisal.",
      [:boss_slides, :printer_purrs, :intern_toner, :printer_smokes, :cat_stretch, :printer_report],
      [:kit, :cho, :eli],
      "FECDAB",
    ),
    make(
      "Inside job",
      "The porter took it. Two people would rather hear that it's back.",
      [
        :portrait_hangs,
        :porter_mop,
        :frame_dust,
        :duchess_coat,
        :mime_rope,
        :frame_empty,
        :porter_keys,
      ],
      [:fay, :joy, :kit],
      "GEDCABF",
    ),
    make(
      "The director's cut",
      "Back to the kitchen. One cake, one video, and three who know the truth.",
      [
        :dog_guilty,
        :cake_whole,
        :plate_empty,
        :child_spoon,
        :grandpa_belt,
        :dog_asleep,
        :cake_cooling,
      ],
      [:gus, :max, :ivy],
      "GECDAFB",
    ),
  ]
}
