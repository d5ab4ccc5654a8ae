CASEWORKER'S NOTE (not to be sent with the document)

Template: examples/tenancy.txt
Answers: examples/amara.txt
Omissions: 6

Omitted: let_garden, "its garden" (examples/tenancy.txt:23)

      It applies only if garden is yes.
      Asked "Does the home have a garden?", the answer was no.

Omitted: deposit, "Deposit" (examples/tenancy.txt:27)

      It applies only if deposit is yes.
      Asked "Is the tenant paying a deposit?", the answer was no.
      Why: With no deposit, there is nothing to protect in a scheme.
      Omitted with it: deposit_scheme, "The landlord will protect the
      deposit in an ..." (examples/tenancy.txt:29)
      Omitted with it: deposit_return, "The landlord will return it when
      the tenancy ..." (examples/tenancy.txt:31)

Omitted: pet_damage, "Damage that it does may be paid for ..."
(examples/parts/pets.txt:6)

      It applies only if deposit is yes.
      Asked "Is the tenant paying a deposit?", the answer was no.

Omitted: trees, "cut down any tree" (examples/tenancy.txt:43)

      It applies only if garden is yes.
      Asked "Does the home have a garden?", the answer was no.

Omitted: tend_garden, "keep the garden tidy" (examples/tenancy.txt:44)

      It applies only if garden is yes.
      Asked "Does the home have a garden?", the answer was no.

Omitted: expiry, "The fixed term ends on {end_date}."
(examples/tenancy.txt:47)

      It applies only if term is fixed.
      Asked "Is the tenancy for a fixed term, or periodic?", the answer
      was periodic.
