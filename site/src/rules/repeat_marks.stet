// Shows that the credits that aren't marked as repeats are one for each installation.
part of ledger

spec fn unmarked(credit: Credit) -> Credit { Credit { ..credit, repeat: none } }

spec fn marked(earlier: [Credit], credit: Credit) -> Credit {
  Credit { ..credit, repeat: repeat_of(earlier, credit) }
}

spec fn repeats_earlier_day(credit: Credit) -> Bool {
  credit.repeat?.kind is some(:follow_up | :follow_up_again)
}

// No two that count have the same day and site, and each repeat names one that counts in its place.
// One with no site only counts on a day when none has a site, follow-ups apart.
spec fn has_repeats_marked(credits: [Credit]) -> Bool {
  credits.filter(it => it.counts_toward_routes()).all_distinct(it => (it.day, it.site))
    and (every credit in credits {
      if credit.repeat is some(repeat) {
        credit.role == :trainee
          and any it in credits { it.job == repeat.original and counts_for(it, credit) }
      }
    })
    and has_follow_ups_marked(credits)
    and every credit in credits {
      if credit.counts_toward_routes() and credit.site is none {
        every it in credits {
          it.role != :trainee or repeats_earlier_day(it) or it.day != credit.day or it.site is none
        }
      }
    }
}

spec fn counts_for(one: Credit, repeat: Credit) -> Bool {
  one.counts_toward_routes()
    and if repeats_earlier_day(repeat) { one.day < repeat.day } else { repeat.may_be_same_as(one) }
}

spec fn has_follow_ups_marked(credits: [Credit]) -> Bool {
  every credit in credits {
    credit.is_follow_up() == should_be_follow_up(credits, credit)
      and (credit.repeat?.kind is some(:follow_up_again))
        == should_be_follow_up_again(credits, credit)
  }
}

spec fn should_be_follow_up(credits: [Credit], credit: Credit) -> Bool {
  credit.role == :trainee and any it in credits { credit.goes_back_to(it) }
}

spec fn should_be_follow_up_again(credits: [Credit], credit: Credit) -> Bool {
  credit.role == :trainee
    and credit.return_to is none
    and any it in credits { it.is_follow_up() and credit.may_be_same_as(it) }
}

proof fn marks_stay_right(credits: [Credit], credit: Credit) {
  require has_repeats_marked(credits) and credit == unmarked(credit)

  // A follow-up is entered before any new job that may be that same visit.
  require every it in credits {
    it.day <= credit.day
      and not (credit.return_to is not none and it.return_to is none and it.may_be_same_as(credit))
  }

  require if credit.role == :trainee and credit.site is not none {
    every it in credits {
      it.role != :trainee or it.day != credit.day or it.site is not none
    }
  }

  claim has_repeats_marked(credits + [marked(credits, credit)])
}

proof fn marks_match_follow_ups(credits: [Credit], supervised: [Job], day: Day) {
  require has_follow_ups_marked(credits) and every job in supervised { job.site_key() returns _ }
  require every it in credits {
    if it.role == :trainee and it.day < day {
      any job in supervised { unmarked(it) == credit_from(job, :trainee) }
    }
  }

  require every job in supervised {
    job.day < day and any it in credits { unmarked(it) == credit_from(job, :trainee) }
  }

  claim every it in credits {
    every job in supervised {
      if unmarked(it) == credit_from(job, :trainee) {
        repeats_earlier_day(it) == is_follow_up(supervised, job)
      }
    }
  }

  prove every it in credits {
    every job in supervised {
      if unmarked(it) == credit_from(job, :trainee) {
        it.is_follow_up() == goes_back(supervised, job)
      }
    }
  }
}

proof fn marks_count_installations(credits: [Credit], supervised: [Job], day: Day) {
  require has_repeats_marked(credits) and every job in supervised { job.site_key() returns _ }
  require every it in credits {
    if it.role == :trainee and not repeats_earlier_day(it) and it.day < day {
      any job in supervised { job.day == it.day and job.site_key() == it.site }
    }
  }

  require every job in supervised {
    job.day < day and any it in credits {
      it.role == :trainee
        and not repeats_earlier_day(it)
        and job.day == it.day
        and job.site_key() == it.site
    }
  }

  claim credits.count(it => it.counts_toward_routes() and it.day < day)
    == each_once(installations(supervised)).size

  counted = credits.filter(it => it.counts_toward_routes()).filter(it => it.day < day)
  keys = counted.map(it => (it.day, it.site))
  prove every job in supervised {
    if job.site_key() is not none or names_no_site(supervised, job.day) {
      any it in credits {
        it.counts_toward_routes() and it.day == job.day and it.site == job.site_key()
      }
    }
  }

  prove every job in supervised {
    if job.site_key() is not none or names_no_site(supervised, job.day) {
      keys.has((job.day, job.site_key()))
    }
  }

  has_each_installation(keys, supervised)
  prove every it in keys { installations(supervised).has(it) }
  same_items_same_size(keys, each_once(installations(supervised)))
}

proof fn has_each_installation(keys: [(Day, Text?)], jobs: [Job]) {
  require every job in jobs {
    if job.site_key() is not none or names_no_site(jobs, job.day) {
      keys.has((job.day, job.site_key()))
    }
  }

  claim every it in each_once(installations(jobs)) { keys.has(it) }
}

proof fn same_items_same_size(one: [(Day, Text?)], other: [(Day, Text?)]) {
  require one.all_distinct(it => it) and other.all_distinct(it => it)
  require every it in one { other.has(it) }
  require every it in other { one.has(it) }
  claim one.size == other.size

  pigeonhole(one, it => it, other)
  pigeonhole(other, it => it, one)
}
