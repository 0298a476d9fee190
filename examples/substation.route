The upgrade takes 4 steps, and some programs must stop together.

1. [reversible] Replace meter 1.0 with 1.5, a bridging release.
2. [reversible] Replace display 3.1 with 4.0.
3. [one-way] Replace meter 1.5 with 2.0.
     No way back: meter 1.5 carries over feeder.energy (bytes 4-7, u32le, "energy delivered, kWh"), which is no longer written.
4. [reversible] Stop together: alarms, switchgear.
     Replace alarms 7 with 8.
     Replace switchgear 2.2 with 2.3.
     Start switchgear, then alarms.
     Why not alarms alone: alarms 8 reads breaker.state (byte 0, u8, "0 moving, 1 open, 2 closed"), with no writer that agrees.
     Why not switchgear alone: alarms 7 reads breaker.state (byte 0, u8, "0 open, 1 closed"), with no writer that agrees.
     To undo: stop them all, put the old releases back, and start switchgear, then alarms.
