// Polar codes for very short messages that arrive barely above the noise, such as the readings of
// a water meter under an iron cover.

pub module

import ./src/channel
import ./src/code
import ./src/decoder
import ./src/design
import ./src/way_up

pub type BlockBits = code.BlockBits
pub type Code = code.Code
pub type CodeError = code.CodeError
pub type WrongSize = code.WrongSize

pub type Channel = channel.Channel
pub type Decibels = channel.Decibels

pub type Design = design.Design
pub type Trials = design.Trials

pub type Decoder<n> = decoder.Decoder<n>
pub type Lost = decoder.Lost
pub type WayUp = way_up.WayUp
