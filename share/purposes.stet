// Why a customer came in. The list is fixed, since renaming a purpose would change what rated
// visits were about.
pub type Purpose = new_phone | plan_change | setup_help | repair | billing_dispute | cancellation
