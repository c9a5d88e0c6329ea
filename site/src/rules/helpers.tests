import ./workout { Interval }

pub fn run(seconds: Int) -> Interval { Interval { gait: :run, seconds } }
pub fn walk(seconds: Int) -> Interval { Interval { gait: :walk, seconds } }
