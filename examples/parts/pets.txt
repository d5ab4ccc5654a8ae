@question pets (yes/no): Will the tenant keep a pet?
@question pet: What kind of pet is it?

@clause pets if pets: Pets
  The tenant may keep one {pet}, subject to clause {#nuisance}.
  @passage pet_damage if deposit
    Damage that it does may be paid for from the deposit in clause {#deposit}.
