// The memory card, as the file system sees it. Provide this port to put the files on a card of your
// own, or use simulated_card.stet.

pub module

pub const block_size = 4096

pub type Block = [u8; block_size]

// The card can't be reached, as when its power has gone.
pub data Unreachable {}

Unreachable is Shown {
  fn text(self) -> Text { "the card doesn't answer" }
}

// There's no flush, since a cheap card ignores them. While it has power, a read returns the latest
// write. When the power goes, any write since power-up may be saved, lost or torn.
pub port Card {
  block_count() readonly -> u32

  // Names this power-up. The number stays the same while the card has power, even if the recorder
  // restarts, and is never used again for that card. It needn't rise, or look random.
  power_up() readonly -> u64

  // A damaged block isn't a failure. Whatever bytes it has are returned.
  read(address: u32, edit block: Block) fails Unreachable
  write(address: u32, block: Block) keeps fails Unreachable
}

// For claims: each read so far gave what `image` has at its address.
internal spec fn card_holds(image: [Block]) -> Bool {
  every Card.read(address, block) returned _ { image.get(address) == block }
}
