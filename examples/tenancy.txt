// A sample for learning the format. It isn't legal advice.
@question landlord: What is the landlord's full name?
@question tenant: What is the tenant's full name?
@question address: What is the address of the home?
@question rent: How much is the monthly rent?
@question term (fixed/periodic): Is the tenancy for a fixed term, or periodic?
@question end_date: When does the fixed term end?
@question deposit (yes/no): Is the tenant paying a deposit?
@question garden (yes/no): Does the home have a garden?
@question parking (yes/no): Does the home have a parking space?

TENANCY AGREEMENT

This agreement is between {landlord} (the landlord) and {tenant} (the
tenant), for the home at:

{address}

@clause letting: What is let
  The landlord lets
  @list and
    @item let_home: the home
    @item let_garden if garden: its garden
    @item let_parking if parking: its parking space
  to the tenant.

@clause deposit if deposit: Deposit
  @why With no deposit, there is nothing to protect in a scheme.
  @clause deposit_scheme
    The landlord will protect the deposit in an approved scheme.
  @clause deposit_return
    The landlord will return it when the tenancy ends under clause {#ending}.

@include parts/pets.txt

@clause duties: The tenant's duties
  The tenant must:
  @numbered and
    @item pay_rent: pay {rent} each month
    @item not_do: not:
      @numbered or
        @item nuisance: cause a nuisance to neighbours
        @item trees if garden: cut down any tree
    @item tend_garden if garden: keep the garden tidy

@clause ending: Ending the tenancy
  @clause expiry if term is fixed
    The fixed term ends on {end_date}.
  @clause notice if term is periodic
    The tenant may leave by giving one month's notice in writing.
  @clause breach
    If the tenant breaks clause {#pay_rent} or {#nuisance}, the landlord may
    ask a court to end the tenancy.

| Signed by the landlord: ____________________
|
| Signed by the tenant: ____________________
