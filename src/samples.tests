// Helpers that the tests share.
import ./blocks { Block }

pub fn block(text: Str) -> Block { Block.read(text) else panic("that isn't a block") }
