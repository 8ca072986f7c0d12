import ./plan { Arm, Plan }

// Names the arms "0", "1" and so on.
pub fn arms_of(shares: [Int]) -> List<Arm> {
  List.filled_by(shares.size, at => Arm { name: "{at}", share: shares[at] })
}

pub fn plan_of(shares: [Int], rate: F64 = 0.001) -> Plan { Plan.new("test", arms_of(shares), rate) }
