// What the page knows, and the ways in which its controls change that.
import ./camera { Camera }
import ./draw/scene { Options }
import ./kitchen { Kitchen }

pub var world = Kitchen(Random.below(1_000_000))
pub var lens = Camera {}
pub var options = Options {}

pub fn step() { @world.step() }

pub fn resize(aspect: F32) { @lens.aspect = aspect }
