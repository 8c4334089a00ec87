// Finds the hits in a drum recording, cuts just before their attacks, and suggests a beat grid.

pub module

import ./stages/recording

pub type SampleRate = recording.SampleRate

pub type ChannelCount = recording.ChannelCount

pub type Recording = recording.Recording
pub type Problem = recording.Problem
