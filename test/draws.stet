// A script can't import a .tests file, so this is here for both the scripts and the tests in src/.
import random { Rng }

pub fn draw<T: Copy>(edit rng: Rng, items: [T]) -> T { items[rng.below(items.size)] }
