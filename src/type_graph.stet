// Which types of space group have which as subgroups. That depends only on the types, so it tells
// what a search can reach before any of its subgroups is worked out.
import ./group_type { GroupType }

// The fewest steps from each type down to one of them.
pub type TypeDistances { steps: Map<GroupType, Int> }

pub fn TypeDistances.to(wanted: GroupType) -> TypeDistances {
  TypeDistances { steps: steps_to(wanted, Map.of(GroupType.all, row => (row, types_below(row)))) }
}

fn steps_to(wanted: GroupType, graph: Map<GroupType, List<GroupType>>) -> Map<GroupType, Int> {
  // A step gets at most one nearer, so no chain is shorter than its first type's distance.
  claim result.get(wanted) == 0
  claim every parent, children in graph {
    every child in children {
      if result.get(child) is some(rest) { result.get(parent) is some(whole) and whole <= rest + 1 }
    }
  }

  var steps = Map.of_pairs([(wanted, 0)])
  loop {
    invariant steps.get(wanted) == 0 and every _, count in steps { count >= 0 }

    var is_settled = true
    for parent, children in graph {
      for child in children {
        rest = steps.get(child) else continue
        if steps.get(parent) is some(whole) and whole <= rest + 1 { continue }
        steps[parent] = rest + 1
        is_settled = false
      }
    }

    if is_settled { return steps }
  }
}

// Returns none if no subgroup at any depth has the wanted type.
pub fn TypeDistances.from(self, group_type: GroupType) -> Int? { @steps.get(group_type) }

pub fn TypeDistances.is_within(self, group_type: GroupType, max_steps: Int) -> Bool {
  @from(group_type) is some(steps) and steps <= max_steps
}

// The types of a group's maximal subgroups, of any index, other than its own. Working these out
// takes most of a second, so they're written here, and a test compares them with the steps.
table types_below(parent: GroupType) -> List<GroupType> {
  :p1      => []
  :p_1     => [:p1]
  :p2      => [:p1, :p21, :c2]
  :p21     => [:p1]
  :c2      => [:p1, :p2, :p21]
  :pm      => [:p1, :pc, :cm]
  :pc      => [:p1, :cc]
  :cm      => [:p1, :pm, :pc, :cc]
  :cc      => [:p1, :pc]
  :p2_m    => [:p_1, :p2, :pm, :p21_m, :c2_m, :p2_c]
  :p21_m   => [:p_1, :p21, :pm, :p21_c]
  :c2_m    => [:p_1, :c2, :cm, :p2_m, :p21_m, :p2_c, :p21_c, :c2_c]
  :p2_c    => [:p_1, :p2, :pc, :p21_c, :c2_c]
  :p21_c   => [:p_1, :p21, :pc]
  :c2_c    => [:p_1, :c2, :cc, :p2_c, :p21_c]
  :p222    => [:p2, :p2221, :c222, :f222]
  :p2221   => [:p2, :p21, :p21212, :c2221]
  :p21212  => [:p2, :p21, :p212121]
  :p212121 => [:p21]
  :c2221   => [:p21, :c2, :p2221, :p21212, :p212121]
  :c222    => [:p2, :c2, :p222, :p2221, :p21212, :c2221, :i222, :i212121]
  :f222    => [:c2, :c2221, :c222]
  :i222    => [:c2, :p222, :p21212]
  :i212121 => [:c2, :p2221, :p212121]
  :pmm2    => [:p2, :pm, :pmc21, :pcc2, :pma2, :cmm2, :amm2, :aem2, :fmm2]
  :pmc21   => [:p21, :pm, :pc, :pca21, :pmn21, :cmc21]
  :pcc2    => [:p2, :pc, :pnc2, :ccc2]
  :pma2    => [:p2, :pm, :pc, :pca21, :pnc2, :pmn21, :pba2, :ama2, :aea2]
  :pca21   => [:p21, :pc, :pna21]
  :pnc2    => [:p2, :pc, :pnn2]
  :pmn21   => [:p21, :pm, :pc, :pna21]
  :pba2    => [:p2, :pc, :pna21, :pnn2]
  :pna21   => [:p21, :pc]
  :pnn2    => [:p2, :pc, :fdd2]
  :cmm2    => [:p2, :cm, :pmm2, :pma2, :pba2, :cmc21, :ccc2, :imm2, :iba2, :ima2]
  :cmc21   => [:p21, :cm, :cc, :pmc21, :pca21, :pmn21, :pna21]
  :ccc2    => [:p2, :cc, :pcc2, :pnc2, :pnn2]
  :amm2    => [:c2, :pm, :cm, :pmm2, :pmc21, :pnc2, :pmn21, :ama2, :imm2, :ima2]
  :aem2    => [:c2, :pc, :cm, :pmc21, :pcc2, :pma2, :pca21, :aea2, :iba2, :ima2]
  :ama2    => [:c2, :pm, :cc, :pma2, :pmn21, :pna21, :pnn2]
  :aea2    => [:c2, :pc, :cc, :pca21, :pnc2, :pba2, :pna21]
  :fmm2    => [:c2, :cm, :cmm2, :cmc21, :ccc2, :amm2, :aem2, :ama2, :aea2]
  :fdd2    => [:c2, :cc]
  :imm2    => [:c2, :cm, :pmm2, :pmn21, :pnn2]
  :iba2    => [:c2, :cc, :pcc2, :pca21, :pba2]
  :ima2    => [:c2, :cm, :cc, :pmc21, :pma2, :pnc2, :pna21]
  :pmmm    => [:p2_m, :p222, :pmm2, :pccm, :pmma, :cmmm, :cmme, :fmmm]
  :pnnn    => [:p2_c, :p222, :pnn2, :fddd]
  :pccm    => [:p2_m, :p2_c, :p222, :pcc2, :pma2, :pban, :pmna, :pcca, :cccm, :ccce]
  :pban    => [:p2_c, :p222, :pnc2, :pba2, :pnnn, :pnna]
  :pmma    => [:p2_m, :p21_m, :p2_c, :p2221, :pmm2, :pmc21, :pma2, :pmna, :pcca, :pbam, :pbcm, :pmmn, :cmcm, :cmce]
  :pnna    => [:p2_c, :p21_c, :p2221, :pnc2, :pna21, :pnn2]
  :pmna    => [:p2_m, :p2_c, :p21_c, :p2221, :pma2, :pnc2, :pmn21, :pnna, :pnnm, :pbcn]
  :pcca    => [:p2_c, :p21_c, :p2221, :pcc2, :pca21, :pba2, :pnna, :pccn, :pbcn]
  :pbam    => [:p2_m, :p21_c, :p21212, :pmc21, :pba2, :pnnm, :pnma]
  :pccn    => [:p2_c, :p21_c, :p21212, :pcc2, :pna21]
  :pbcm    => [:p21_m, :p2_c, :p21_c, :p21212, :pmc21, :pma2, :pca21, :pbcn, :pbca, :pnma]
  :pnnm    => [:p2_m, :p21_c, :p21212, :pmn21, :pnn2]
  :pmmn    => [:p21_m, :p2_c, :p21212, :pmm2, :pmn21, :pccn, :pnma]
  :pbcn    => [:p2_c, :p21_c, :p21212, :pca21, :pnc2, :pna21]
  :pbca    => [:p21_c, :p212121, :pca21]
  :pnma    => [:p21_m, :p21_c, :p212121, :pmc21, :pmn21, :pna21]
  :cmcm    => [:p21_m, :c2_m, :c2_c, :c2221, :cmc21, :amm2, :ama2, :pmma, :pnna, :pbcm, :pnnm, :pmmn, :pbcn, :pnma]
  :cmce    => [:c2_m, :p21_c, :c2_c, :c2221, :cmc21, :aem2, :aea2, :pmna, :pcca, :pbam, :pccn, :pbcm, :pbcn, :pbca, :pnma]
  :cmmm    => [:p2_m, :c2_m, :c222, :cmm2, :amm2, :pmmm, :pban, :pmma, :pmna, :pbam, :pmmn, :cmcm, :cccm, :immm, :ibam, :imma]
  :cccm    => [:p2_m, :c2_c, :c222, :ccc2, :ama2, :pnnn, :pccm, :pnna, :pmna, :pccn, :pnnm]
  :cmme    => [:c2_m, :p2_c, :c222, :cmm2, :aem2, :pccm, :pmma, :pcca, :pbcm, :cmce, :ccce, :ibam, :ibca, :imma]
  :ccce    => [:p2_c, :c2_c, :c222, :ccc2, :aea2, :pban, :pnna, :pcca, :pbcn]
  :fmmm    => [:c2_m, :f222, :fmm2, :cmcm, :cmce, :cmmm, :cccm, :cmme, :ccce]
  :fddd    => [:c2_c, :f222, :fdd2]
  :immm    => [:c2_m, :i222, :imm2, :pmmm, :pnnn, :pnnm, :pmmn]
  :ibam    => [:c2_m, :c2_c, :i222, :iba2, :ima2, :pccm, :pban, :pbam, :pccn, :pbcm, :pbcn]
  :ibca    => [:c2_c, :i212121, :iba2, :pcca, :pbca]
  :imma    => [:c2_m, :c2_c, :i212121, :imm2, :ima2, :pmma, :pnna, :pmna, :pnma]
  :p4      => [:p2, :p42, :i4]
  :p41     => [:p21, :p43]
  :p42     => [:p2, :p41, :p43, :i41]
  :p43     => [:p21, :p41]
  :i4      => [:c2, :p4, :p42]
  :i41     => [:c2, :p41, :p43]
  :p_4     => [:p2, :i_4]
  :i_4     => [:c2, :p_4]
  :p4_m    => [:p2_m, :p4, :p_4, :p42_m, :p4_n, :i4_m]
  :p42_m   => [:p2_m, :p42, :p_4, :p42_n]
  :p4_n    => [:p2_c, :p4, :p_4, :p42_n]
  :p42_n   => [:p2_c, :p42, :p_4, :i41_a]
  :i4_m    => [:c2_m, :i4, :i_4, :p4_m, :p42_m, :p4_n, :p42_n]
  :i41_a   => [:c2_c, :i41, :i_4]
  :p422    => [:p222, :c222, :p4, :p4212, :p4222, :i422]
  :p4212   => [:p21212, :c222, :p4, :p42212]
  :p4122   => [:p2221, :c2221, :p41, :p41212, :p4322]
  :p41212  => [:p212121, :c2221, :p41, :p43212]
  :p4222   => [:p222, :c222, :p42, :p4122, :p42212, :p4322, :i4122]
  :p42212  => [:p21212, :c222, :p42, :p41212, :p43212]
  :p4322   => [:p2221, :c2221, :p43, :p4122, :p43212]
  :p43212  => [:p212121, :c2221, :p43, :p41212]
  :i422    => [:f222, :i222, :i4, :p422, :p4212, :p4222, :p42212]
  :i4122   => [:f222, :i212121, :i41, :p4122, :p41212, :p4322, :p43212]
  :p4mm    => [:pmm2, :cmm2, :p4, :p4bm, :p42cm, :p4cc, :p42mc, :i4mm, :i4cm]
  :p4bm    => [:pba2, :cmm2, :p4, :p42nm, :p4nc, :p42bc]
  :p42cm   => [:pcc2, :cmm2, :p42, :p42mc, :p42bc]
  :p42nm   => [:pnn2, :cmm2, :p42, :i41md, :i41cd]
  :p4cc    => [:pcc2, :ccc2, :p4, :p4nc]
  :p4nc    => [:pnn2, :ccc2, :p4]
  :p42mc   => [:pmm2, :ccc2, :p42, :p42cm, :p42nm]
  :p42bc   => [:pba2, :ccc2, :p42]
  :i4mm    => [:fmm2, :imm2, :i4, :p4mm, :p42nm, :p4nc, :p42mc]
  :i4cm    => [:fmm2, :iba2, :i4, :p4bm, :p42cm, :p4cc, :p42bc]
  :i41md   => [:fdd2, :imm2, :i41]
  :i41cd   => [:fdd2, :iba2, :i41]
  :p_42m   => [:p222, :cmm2, :p_4, :p_42c, :p_4m2, :p_4b2, :i_4m2, :i_4c2]
  :p_42c   => [:p222, :ccc2, :p_4, :p_4c2, :p_4n2]
  :p_421m  => [:p21212, :cmm2, :p_4, :p_421c]
  :p_421c  => [:p21212, :ccc2, :p_4]
  :p_4m2   => [:c222, :pmm2, :p_4, :p_42m, :p_421m, :p_4c2, :i_42m]
  :p_4c2   => [:c222, :pcc2, :p_4, :p_42c, :p_421c]
  :p_4b2   => [:c222, :pba2, :p_4, :p_4n2]
  :p_4n2   => [:c222, :pnn2, :p_4, :i_42d]
  :i_4m2   => [:f222, :imm2, :i_4, :p_4m2, :p_4n2]
  :i_4c2   => [:f222, :iba2, :i_4, :p_4c2, :p_4b2]
  :i_42m   => [:i222, :fmm2, :i_4, :p_42m, :p_42c, :p_421m, :p_421c]
  :i_42d   => [:i212121, :fdd2, :i_4]
  :p4_mmm  => [:pmmm, :cmmm, :p4_m, :p422, :p4mm, :p_42m, :p_4m2, :p4_mcc, :p4_nbm, :p4_mbm, :p4_nmm, :p42_mmc, :p42_mcm, :i4_mmm, :i4_mcm]
  :p4_mcc  => [:pccm, :cccm, :p4_m, :p422, :p4cc, :p_42c, :p_4c2, :p4_nnc, :p4_mnc, :p4_ncc]
  :p4_nbm  => [:pban, :cmme, :p4_n, :p422, :p4bm, :p_42m, :p_4b2, :p4_nnc, :p42_nbc, :p42_nnm]
  :p4_nnc  => [:pnnn, :ccce, :p4_n, :p422, :p4nc, :p_42c, :p_4n2]
  :p4_mbm  => [:pbam, :cmmm, :p4_m, :p4212, :p4bm, :p_421m, :p_4b2, :p4_mnc, :p42_mbc, :p42_mnm]
  :p4_mnc  => [:pnnm, :cccm, :p4_m, :p4212, :p4nc, :p_421c, :p_4n2]
  :p4_nmm  => [:pmmn, :cmme, :p4_n, :p4212, :p4mm, :p_421m, :p_4m2, :p4_ncc, :p42_nmc, :p42_ncm]
  :p4_ncc  => [:pccn, :ccce, :p4_n, :p4212, :p4cc, :p_421c, :p_4c2]
  :p42_mmc => [:pmmm, :cccm, :p42_m, :p4222, :p42mc, :p_42c, :p_4m2, :p42_mcm, :p42_nnm, :p42_mnm, :p42_ncm]
  :p42_mcm => [:pccm, :cmmm, :p42_m, :p4222, :p42cm, :p_42m, :p_4c2, :p42_mmc, :p42_nbc, :p42_mbc, :p42_nmc]
  :p42_nbc => [:pban, :ccce, :p42_n, :p4222, :p42bc, :p_42c, :p_4b2]
  :p42_nnm => [:pnnn, :cmme, :p42_n, :p4222, :p42nm, :p_42m, :p_4n2, :i41_amd, :i41_acd]
  :p42_mbc => [:pbam, :cccm, :p42_m, :p42212, :p42bc, :p_421c, :p_4b2]
  :p42_mnm => [:pnnm, :cmmm, :p42_m, :p42212, :p42nm, :p_421m, :p_4n2]
  :p42_nmc => [:pmmn, :ccce, :p42_n, :p42212, :p42mc, :p_421c, :p_4m2]
  :p42_ncm => [:pccn, :cmme, :p42_n, :p42212, :p42cm, :p_421m, :p_4c2]
  :i4_mmm  => [:fmmm, :immm, :i4_m, :i422, :i4mm, :i_4m2, :i_42m, :p4_mmm, :p4_nnc, :p4_mnc, :p4_nmm, :p42_mmc, :p42_nnm, :p42_mnm, :p42_nmc]
  :i4_mcm  => [:fmmm, :ibam, :i4_m, :i422, :i4cm, :i_4c2, :i_42m, :p4_mcc, :p4_nbm, :p4_mbm, :p4_ncc, :p42_mcm, :p42_nbc, :p42_mbc, :p42_ncm]
  :i41_amd => [:fddd, :imma, :i41_a, :i4122, :i41md, :i_4m2, :i_42d]
  :i41_acd => [:fddd, :ibca, :i41_a, :i4122, :i41cd, :i_4c2, :i_42d]
  :p3      => [:p1, :p31, :p32, :r3]
  :p31     => [:p1, :p32]
  :p32     => [:p1, :p31]
  :r3      => [:p1, :p3, :p31, :p32]
  :p_3     => [:p_1, :p3, :r_3]
  :r_3     => [:p_1, :r3, :p_3]
  :p312    => [:c2, :p3, :p321, :p3112, :p3212, :r32]
  :p321    => [:c2, :p3, :p312, :p3121, :p3221]
  :p3112   => [:c2, :p31, :p3121, :p3212]
  :p3121   => [:c2, :p31, :p3112, :p3221]
  :p3212   => [:c2, :p32, :p3112, :p3221]
  :p3221   => [:c2, :p32, :p3121, :p3212]
  :r32     => [:c2, :r3, :p321, :p3121, :p3221]
  :p3m1    => [:cm, :p3, :p31m, :p3c1]
  :p31m    => [:cm, :p3, :p3m1, :p31c, :r3m]
  :p3c1    => [:cc, :p3, :p31c]
  :p31c    => [:cc, :p3, :p3c1, :r3c]
  :r3m     => [:cm, :r3, :p3m1, :r3c]
  :r3c     => [:cc, :r3, :p3c1]
  :p_31m   => [:c2_m, :p_3, :p312, :p31m, :p_31c, :p_3m1, :r_3m]
  :p_31c   => [:c2_c, :p_3, :p312, :p31c, :p_3c1, :r_3c]
  :p_3m1   => [:c2_m, :p_3, :p321, :p3m1, :p_31m, :p_3c1]
  :p_3c1   => [:c2_c, :p_3, :p321, :p3c1, :p_31c]
  :r_3m    => [:c2_m, :r_3, :r32, :r3m, :p_3m1, :r_3c]
  :r_3c    => [:c2_c, :r_3, :r32, :r3c, :p_3c1]
  :p6      => [:p2, :p3, :p62, :p64, :p63]
  :p61     => [:p21, :p31, :p65]
  :p65     => [:p21, :p32, :p61]
  :p62     => [:p2, :p32, :p61, :p64]
  :p64     => [:p2, :p31, :p65, :p62]
  :p63     => [:p21, :p3, :p61, :p65]
  :p_6     => [:pm, :p3]
  :p6_m    => [:p2_m, :p_3, :p6, :p_6, :p63_m]
  :p63_m   => [:p21_m, :p_3, :p63, :p_6]
  :p622    => [:c222, :p312, :p321, :p6, :p6222, :p6422, :p6322]
  :p6122   => [:c2221, :p3112, :p3121, :p61, :p6522]
  :p6522   => [:c2221, :p3212, :p3221, :p65, :p6122]
  :p6222   => [:c222, :p3212, :p3221, :p62, :p6122, :p6422]
  :p6422   => [:c222, :p3112, :p3121, :p64, :p6522, :p6222]
  :p6322   => [:c2221, :p312, :p321, :p63, :p6122, :p6522]
  :p6mm    => [:cmm2, :p3m1, :p31m, :p6, :p6cc, :p63cm, :p63mc]
  :p6cc    => [:ccc2, :p3c1, :p31c, :p6]
  :p63cm   => [:cmc21, :p31m, :p3c1, :p63, :p63mc]
  :p63mc   => [:cmc21, :p3m1, :p31c, :p63, :p63cm]
  :p_6m2   => [:amm2, :p312, :p3m1, :p_6, :p_6c2, :p_62m]
  :p_6c2   => [:ama2, :p312, :p3c1, :p_6, :p_62c]
  :p_62m   => [:amm2, :p321, :p31m, :p_6, :p_6m2, :p_62c]
  :p_62c   => [:ama2, :p321, :p31c, :p_6, :p_6c2]
  :p6_mmm  => [:cmmm, :p_31m, :p_3m1, :p6_m, :p622, :p6mm, :p_6m2, :p_62m, :p6_mcc, :p63_mcm, :p63_mmc]
  :p6_mcc  => [:cccm, :p_31c, :p_3c1, :p6_m, :p622, :p6cc, :p_6c2, :p_62c]
  :p63_mcm => [:cmcm, :p_31m, :p_3c1, :p63_m, :p6322, :p63cm, :p_6c2, :p_62m, :p63_mmc]
  :p63_mmc => [:cmcm, :p_31c, :p_3m1, :p63_m, :p6322, :p63mc, :p_6m2, :p_62c, :p63_mcm]
  :p23     => [:p222, :r3, :f23, :i23, :i213]
  :f23     => [:f222, :r3, :p23, :p213]
  :i23     => [:i222, :r3, :p23]
  :p213    => [:p212121, :r3]
  :i213    => [:i212121, :r3, :p213]
  :pm_3    => [:pmmm, :r_3, :p23, :fm_3, :im_3, :ia_3]
  :pn_3    => [:pnnn, :r_3, :p23, :fd_3]
  :fm_3    => [:fmmm, :r_3, :f23, :pm_3, :pn_3, :pa_3]
  :fd_3    => [:fddd, :r_3, :f23]
  :im_3    => [:immm, :r_3, :i23, :pm_3, :pn_3]
  :pa_3    => [:pbca, :r_3, :p213]
  :ia_3    => [:ibca, :r_3, :i213, :pa_3]
  :p432    => [:p422, :r32, :p23, :f432, :i432]
  :p4232   => [:p4222, :r32, :p23, :f4132, :i4132]
  :f432    => [:i422, :r32, :f23, :p432, :p4232]
  :f4132   => [:i4122, :r32, :f23, :p4332, :p4132]
  :i432    => [:i422, :r32, :i23, :p432, :p4232]
  :p4332   => [:p43212, :r32, :p213, :p4132]
  :p4132   => [:p41212, :r32, :p213, :p4332]
  :i4132   => [:i4122, :r32, :i213, :p4332, :p4132]
  :p_43m   => [:p_42m, :r3m, :p23, :f_43m, :i_43m, :f_43c]
  :f_43m   => [:i_4m2, :r3m, :f23, :p_43m]
  :i_43m   => [:i_42m, :r3m, :i23, :p_43m, :p_43n]
  :p_43n   => [:p_42c, :r3c, :p23, :i_43d]
  :f_43c   => [:i_4c2, :r3c, :f23, :p_43n]
  :i_43d   => [:i_42d, :r3c, :i213]
  :pm_3m   => [:p4_mmm, :r_3m, :pm_3, :p432, :p_43m, :fm_3m, :fm_3c, :im_3m]
  :pn_3n   => [:p4_nnc, :r_3c, :pn_3, :p432, :p_43n]
  :pm_3n   => [:p42_mmc, :r_3c, :pm_3, :p4232, :p_43n, :ia_3d]
  :pn_3m   => [:p42_nnm, :r_3m, :pn_3, :p4232, :p_43m, :fd_3m, :fd_3c]
  :fm_3m   => [:i4_mmm, :r_3m, :fm_3, :f432, :f_43m, :pm_3m, :pn_3m]
  :fm_3c   => [:i4_mcm, :r_3c, :fm_3, :f432, :f_43c, :pn_3n, :pm_3n]
  :fd_3m   => [:i41_amd, :r_3m, :fd_3, :f4132, :f_43m]
  :fd_3c   => [:i41_acd, :r_3c, :fd_3, :f4132, :f_43c]
  :im_3m   => [:i4_mmm, :r_3m, :im_3, :i432, :i_43m, :pm_3m, :pn_3n, :pm_3n, :pn_3m]
  :ia_3d   => [:i41_acd, :r_3c, :ia_3, :i4132, :i_43d]
}
