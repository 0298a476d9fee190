# The feeder's fields move to unused bytes, so a bridge can write both layouts.
layout feeder v1
  field voltage 0  u16le bus voltage, tenths of a kV
  field energy  4  u32le energy delivered, kWh
layout feeder v2
  field voltage 16 f32le bus voltage, V
  field energy  24 u64le energy delivered, Wh

# The breaker's byte changes its meaning in place, so nothing can write both.
layout breaker v1
  field state 0 u8 0 open, 1 closed
layout breaker v2
  field state 0 u8 0 moving, 1 open, 2 closed

program meter
  release 1.0
    reads  feeder v1 energy
    writes feeder v1 voltage energy
  release 1.5
    reads  feeder v1 energy
    writes feeder v1 voltage energy
    writes feeder v2 voltage energy
  release 2.0
    reads  feeder v2 energy
    writes feeder v2 voltage energy

program display
  release 3.1
    reads feeder v1 voltage energy
  release 4.0
    reads feeder v2 voltage energy

program alarms
  release 7
    reads breaker v1 state
  release 8
    reads breaker v2 state

program switchgear
  release 2.2
    writes breaker v1 state
  release 2.3
    writes breaker v2 state
