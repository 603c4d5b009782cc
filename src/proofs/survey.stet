// Why the survey's lists are right.
part of survey

spec fn Lists.is_right(self, site: Site) -> Bool {
  (every offer in @served {
    site.resolve(offer.address) returns _
      and site.resolve(offer.address) == offer.answer
      and offer.is_real(site)
      and not offer.is_taken(site)
  })
    and every offer in @hidden {
      site.resolve(offer.address) returns _
        and shown_by(site.resolve(offer.address)) != shown_by(offer.answer)
        and offer.answer is :page(_)
        and offer.is_real(site)
        and offer.is_taken(site)
    }
}
