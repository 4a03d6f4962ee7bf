// A driver that shares one radio receiver among several drifting weather balloons.

pub module

import ./driver/packet

pub type Identity = packet.Identity
pub type Packet = packet.Packet
