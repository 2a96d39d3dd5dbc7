After cooking: 938.449 kg, with 72.196% moisture
Nutrient    Unit  Per kg dry weight  Per 1000 kcal
protein     g               328.789         73.499
fat         g               204.963         45.818
calcium     g                19.695          4.403
phosphorus  g                12.371          2.766
thiamine    mg                3.501       0.782721
vitamin D   IU              949.279        212.207
DHA         g               unknown        unknown

Life stages
  permitted  complete for adult
  permitted  complete for puppy
  blocked    complete for large-breed puppy
             - calcium is 19.695 g per kg dry weight, above the maximum of 18
             - DHA can't be stated in mg per 1000 kcal: DHA is unknown in chicken liver
  blocked    complete for all life stages
             - large-breed puppy is blocked by calcium and DHA

Names
  blocked    "chicken for dogs"
             - the share of chicken is 74.576% without water, below the minimum of 95%
             - the share of chicken is 44% with water, below the minimum of 70%
  permitted  "chicken dinner"
  permitted  "with chicken"
  permitted  "chicken flavour"
  blocked    "rice for dogs"
             - the share of rice is 20.338% without water, below the minimum of 95%
             - the share of rice is 12% with water, below the minimum of 70%
  blocked    "rice dinner"
             - the share of rice is 20.338% without water, below the minimum of 25%
  permitted  "with rice"
  permitted  "rice flavour"
  blocked    "salmon for dogs"
             - the share of salmon is 1.355% without water, below the minimum of 95%
             - the share of salmon is 0.8% with water, below the minimum of 70%
  blocked    "salmon dinner"
             - the share of salmon is 1.355% without water, below the minimum of 25%
             - the share of salmon is 0.8% with water, below the minimum of 10%
  blocked    "with salmon"
             - the share of salmon is 1.355% without water, below the minimum of 3%
  permitted  "salmon flavour"
