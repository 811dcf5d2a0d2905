// What the tests of a rescue share, besides kit.tests.

import ../backptr { Report, Rescued, Volume }
import ../support/recording { finish_rescue }

pub fn rescue(edit volume: Volume) -> Report {
  volume.begin_rescue()
  finish_rescue(edit volume)
}

pub fn longer(name: Str, gained: Size) -> Rescued { Rescued { name, was_lost: false, gained } }
pub fn found(name: Str, gained: Size) -> Rescued { Rescued { name, was_lost: true, gained } }
