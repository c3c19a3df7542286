// The countries' signatures on one thing.
import error
import json { Json }
import ./people { Country }

pub data Signature { coordinator: Text, at: Moment }

pub data Signatures is Json { norway: Signature? = none, sweden: Signature? = none }
  where norway is none or norway?.coordinator != sweden?.coordinator

pub fn Signatures.of(self, country: Country) -> Signature? {
  match country {
    :norway => @norway
    :sweden => @sweden
  }
}

fn Signatures.replacing(self, country: Country, signature: Signature?) -> Signatures {
  match country {
    :norway => Signatures { norway: signature, sweden: @sweden }
    :sweden => Signatures { norway: @norway, sweden: signature }
  }
}

// Adds a country's signature, unless it has signed already. A coordinator who has moved from one
// country's service to the other's can't sign for both.
pub fn Signatures.signed(self, country: Country, signature: Signature) -> Signatures {
  claim never panics
  claim if succeeds { result.of(country) == (@of(country) else signature) }

  if @of(country) is not none { return self }
  if @norway?.coordinator == signature.coordinator
      or @sweden?.coordinator == signature.coordinator {
    fail error.conflict("You've signed this for the other country.", code: "signed_for_other")
  }

  @replacing(country, signature)
}

pub fn Signatures.withdrawn(self, country: Country) -> Signatures { @replacing(country, none) }

// Which countries have signed, without who did so or when.
pub data Signers { norway: Bool, sweden: Bool }

pub fn Signers.only(country: Country) -> Signers {
  Signers { norway: country is :norway, sweden: country is :sweden }
}

pub spec fn Signers.has(self, country: Country) -> Bool {
  match country {
    :norway => @norway
    :sweden => @sweden
  }
}

pub fn Signatures.signers(self) -> Signers {
  claim every country: Country { result.has(country) == (@of(country) is not none) }

  Signers { norway: @norway is not none, sweden: @sweden is not none }
}
