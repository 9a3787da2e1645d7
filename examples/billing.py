total = 0
highest = 0
previous = None
parking_fee = 0

for tenant in tenants:
    if tenant.space:
        parking_fee = tenant.space.fee
    amount = tenant.rent + parking_fee
    send_bill(tenant, amount)

    total += amount
    if amount > highest:
        highest = amount
    if previous and previous.unit == tenant.unit:
        print("shared unit:", tenant.unit)
    previous = tenant
