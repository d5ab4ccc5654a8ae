@question name: What is the client's name?
@question employed (yes/no): Is the client in work?
@question home (rented/owned): Is their home rented or owned?

Dear {name},

@clause arrears if home is rented: Rent arrears
  @why Only a tenant can owe rent.
  We will write to your landlord.

@clause papers
  Please bring
  @list and
    @item letter: this letter
    @item payslips if employed: your payslips
    @item lease if home is rented: your tenancy agreement
  to your appointment.

Call us if you can't find the papers in paragraph {#papers}.
