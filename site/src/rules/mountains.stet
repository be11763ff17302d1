// The three mountains, and the contract that's offered on each.
import json { Json }
import ./geometry { Point, point }
import ./terrain { Fold, Terrain }
import ./train { Engine }

// The mine wants trains of `wagons_wanted`, on a line that costs no more than `budget` dollars.
pub table Mountain | title: Str    | engine: Engine | wagons_wanted: Int | budget: Int {
  santa_rosa       | "Santa Rosa"  | :vicuna        | 6                  | 90_000
  infiernillo      | "Infiernillo" | :puma          | 8                  | 210_000
  nevado           | "El Nevado"   | :condor        | 10                 | 320_000
}

pub Mountain is Json

pub fn Mountain.station(self) -> Point {
  match self {
    :santa_rosa => point(130.0, 490.0)
    :infiernillo => point(100.0, 500.0)
    :nevado => point(880.0, 500.0)
  }
}

pub fn Mountain.mine(self) -> Point {
  match self {
    :santa_rosa => point(820.0, 160.0)
    :infiernillo => point(880.0, 130.0)
    :nevado => point(420.0, 140.0)
  }
}

pub fn Mountain.terrain(self) -> Terrain {
  match self {
    :santa_rosa => open_slope
    :infiernillo => split_by_a_gorge
    :nevado => ribbed_peak
  }
}

const open_slope = Terrain {
  seed: 11,
  floor: 2392.0,
  slope: 0.22,
  folds: [
    Fold { from: point(380.0, -20.0), to: point(430.0, 330.0), width: 170.0, height: 14.0 },
    Fold { from: point(330.0, 10.0), to: point(440.0, 20.0), width: 90.0, height: 22.0 },
    Fold { from: point(800.0, 20.0), to: point(860.0, 30.0), width: 80.0, height: 20.0 },
    Fold { from: point(620.0, 40.0), to: point(660.0, 460.0), width: 42.0, height: -7.0 },
    Fold { from: point(110.0, 40.0), to: point(35.0, 440.0), width: 50.0, height: -12.0 },
    Fold { from: point(990.0, 180.0), to: point(950.0, 420.0), width: 60.0, height: 13.0 },
  ],
}

const split_by_a_gorge = Terrain {
  seed: 5,
  floor: 3282.0,
  slope: 0.26,
  folds: [
    Fold { from: point(610.0, 20.0), to: point(585.0, 480.0), width: 44.0, height: -36.0 },
    Fold { from: point(500.0, 0.0), to: point(560.0, 380.0), width: 190.0, height: 15.0 },
    Fold { from: point(230.0, 50.0), to: point(280.0, 440.0), width: 40.0, height: -7.0 },
    Fold { from: point(60.0, 10.0), to: point(10.0, 330.0), width: 70.0, height: 20.0 },
    Fold { from: point(780.0, 10.0), to: point(900.0, 0.0), width: 80.0, height: 22.0 },
    Fold { from: point(1000.0, 200.0), to: point(960.0, 400.0), width: 60.0, height: 14.0 },
  ],
}

const ribbed_peak = Terrain {
  seed: 23,
  floor: 4632.0,
  slope: 0.24,
  folds: [
    Fold { from: point(480.0, 40.0), to: point(520.0, 60.0), width: 300.0, height: 52.0 },
    Fold { from: point(500.0, 30.0), to: point(560.0, 400.0), width: 42.0, height: 22.0 },
    Fold { from: point(330.0, 40.0), to: point(110.0, 350.0), width: 46.0, height: 20.0 },
    Fold { from: point(690.0, 30.0), to: point(920.0, 290.0), width: 46.0, height: 19.0 },
    Fold { from: point(350.0, 220.0), to: point(275.0, 460.0), width: 36.0, height: -11.0 },
    Fold { from: point(640.0, 130.0), to: point(780.0, 450.0), width: 36.0, height: -13.0 },
  ],
}
