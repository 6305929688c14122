// A generational copying collector, over a simulated heap that is one array of words.

pub module

import ./word

pub type Address = word.Address

pub type Age = word.Age

pub type Header = word.Header
pub type Word = word.Word
pub type Number = word.Number
