// The proofs take a motion's kind from this function, so each form is spelled out here.
test of_wording {
  "approve"                => :approve
  "APPROVE 40 units"       => :approve
  "approve, with a fence"  => :approve
  "Approve,deny"           => :approve
  "dEnY"                   => :deny
  "Deny, and approve less" => :deny
  "Deny approve, then"     => :deny
  "Approved"               => none
  "Approv it"              => none
  "Approve."               => none
  "Deny: it"               => none
  ",deny"                  => none
  "Do not approve"         => none
  "Denyé"                  => none
}
